# Notes

## Open questions
- **Where do accounts come from?** SPEC.md doesn't say. Staff add them with a key, and an account has no password until its owner resets it. Nothing removes or renames one.
- **Are confirming and setting a password two requests?** Here they're one, so that a token is only ever accepted once, and a connection that many users share holds nobody's half-finished reset. So a front end can't test a token before it asks for the password.
- **How many is "a few", and how long does a token last?** Three in any hour, and one hour. A shorter life would let a stranger use up the three, and leave the owner with no working token for the rest of the hour.
- **Is the order of replies kept for each connection, or for the whole server?** For the whole server, since an attacker can race two connections. The price is that one slow request delays everyone's replies.
- **How fine a difference in timing has to be hidden?** Mailing a token still moves other replies by about 0.01 ms, as README.md describes. Hiding that too would probably take a separate process for the lookups and the mail.

## Rules that must always hold
1. My token works at most once, only before it expires, and only for my account.
2. Once I'm sent a new token, my old one is void.
3. Nobody changes my password without my token.
4. Nobody learns from a reply whether I have an account. A reset request gets the same bytes whether the account exists, is throttled or is unknown.
5. Replies leave in the order that their requests arrived, however long each took.
6. I'm never sent more than three tokens in an hour, even if the server restarts.
7. My token never appears in a reply or a log.

## Other rules
- Commands and addresses can be in any case. An address has to be ASCII, and mail goes to its lower-case form.
- Adding an address that already has an account changes nothing, but waits for the disk and can fail just as adding a new one does.
- A new password needs at least 8 characters, and can't be one of the most common. `ERR bad_password` is only sent for a good token, and doesn't spend it.
- A wrong token doesn't void the right one, and nor does a throttled request.
- At most three requests for an account are acted on in any hour, even if their mail can't be sent. A restart clears that count, but not the count of tokens.
- A token is issued, and its hour starts, just as the relay is about to take its mail. Until then the old token works.
- A mail that fails is tried again for an hour, with a new token each time. A try that fails after its token was issued counts as one of the three, so a crash can lead to a second mail.
- If the clock is set back to before a token was issued, the token is refused until the clock catches up.
- After five wrong passwords for an address, whether or not it has an account, its logins get `ERR unavailable` for a short while. All of a front end's users count as one client.
- A request that has to queue for 2 seconds gets `ERR unavailable`. So a flood of wrong passwords delays all replies by about that long. A stalled disk can delay them for longer.
- While 100,000 reset requests are waiting to be looked up, any other gets `ERR unavailable`.
- The server closes a connection with no reply if a line is too long, if a line takes 30 seconds to arrive, if the client is idle for 5 minutes, or if its unread replies block it for a minute.
- The server won't start with `SMTP=log`, which would put tokens in the log.
