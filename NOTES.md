# Notes

## Open questions
- **Where do accounts come from?** SPEC.md doesn't say. Staff add them with a key, and an account has no password until its owner resets it. Nothing removes or renames one.
- **Are confirming and setting a password two requests?** Here they're one, so that a token is only ever accepted once, and a connection that many users share holds nobody's half-finished reset. So a front end can't test a token before it asks for the password.
- **How many is "a few", and how long does a token last?** Three in any hour, and one hour. A shorter life would let a stranger use up the three, and leave the owner with no working token for the rest of the hour.
- **Is the order of replies kept for each connection, or for the whole server?** For the whole server, since an attacker can race two connections. The price is that one slow request delays everyone's replies.

## Rules that must always hold
1. My token works at most once, only before it expires, and only for my account.
2. Once I'm sent a new token, my old one is void.
3. Nobody changes my password without my token.
4. Nobody learns from a reply whether I have an account. A reset request gets the same bytes whether the account exists, is throttled or is unknown.
5. Replies leave in the order that their requests arrived, however long each took.
6. I'm never sent more than three tokens in an hour, even if the server restarts.
7. My token never appears in a reply or a log.
