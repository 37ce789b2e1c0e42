# Notes

## Rules that must always hold
1. My token works at most once, only before it expires, and only for my account.
2. Once I'm sent a new token, my old one is void.
3. Nobody changes my password without my token. The only exceptions are a lock and a removal: staff can take my password away, but never set one.
4. Nobody learns from a reply whether my account exists, ever did or is locked, not even staff. A reset request gets the same bytes whether the account exists, is throttled, is locked, was removed or is unknown.
5. Replies leave in the order that their requests arrived, however long each took. Across connections, that's the order in which the server read them.
6. I'm never sent more than three tokens in an hour, even if the server restarts, or staff lock and unlock my account, or remove it and add it again.
7. My token never appears in a reply or a log.
8. Once staff have locked my account, nobody logs in to it, sets its password or is issued its token until they unlock or remove it, and my old password and token stay dead after that.
9. My password is never changed without a notice being queued for me. A removal ends the account, password and all, and has no notice.
10. Once my account is removed, my old password and token never work again, even if the address is added again.
11. My notice is never lost to a refusal that ends within a day of its change.
12. Other people's waiting or refused mail never keeps my token from coming.
13. Nobody learns whether my account exists from when their own mail comes, within the limit that README.md gives.

## Other rules
- Commands and addresses can be in any case. An address has to be ASCII, and mail goes to its lower-case form.
- Only staff add and remove accounts, and an account has no password until its owner resets it. Nothing renames one.
- Adding an address that already has an account changes nothing, but waits for the disk and can fail just as adding a new one does. LOCK, UNLOCK and REMOVE do the same when they change nothing.
- Every ADD, LOCK, UNLOCK and REMOVE gets `ERR unavailable` once the data fills 70% of the memory limit, or the disk is full. So staff can't lock or remove an account until there's room. The one request that fills the disk may be refused for an account where it would have fitted for an unknown address.
- One request both spends a token and sets the password, so a front end can't test a token before it asks for the password.
- A token lasts an hour, as long as the limit's window, so a stranger who uses up the three leaves the owner one that works.
- A new password needs at least 8 characters, and can't be one of the most common. `ERR bad_password` is only sent for a good token, and doesn't spend it.
- A wrong token doesn't void the right one, and nor does a throttled request.
- At most three requests for an account are acted on in any hour, even if their mail can't be sent. A restart or a removal clears that count, but not the count of tokens, which goes by the machine's clock. A request that's dropped because of a lock counts toward neither.
- A token is issued, and its hour starts, just as the relay is about to take its mail. Until then the old token works.
- A token's mail that fails is tried again for an hour from its first failure, with a new token each time. A try that fails after its token was issued counts as one of the three, so a crash can lead to a second mail. If the relay refuses such a try, or hangs up without saying whether it took the mail, the next is five minutes later. The tries end once the account has had its three.
- A mail that the relay defers or refuses is usually tried again after five minutes. While the relay is down, the waits double from a second to five minutes.
- A token's mail that the relay refuses at its very end counts as a token, and voids the old one. So a relay that loses or refuses three in a row, over ten minutes, leaves the owner with no token for the rest of the hour, and the request is dropped.
- A token's hour goes by the machine's clock. One that's issued while the clock is a day fast is refused once the clock is put right, and then works for an hour the next day.
- If the clock is set back to before a token was issued, the token is refused until the clock catches up. If it's set back by under a minute, new mail waits for it to catch up. After any step back, mail that was already waiting may be up to ten minutes late.
- A LOGIN or CONFIRM that overlaps a LOCK may count as coming before it, and any password that it set is then gone too. A reset request that's still waiting at UNLOCK may be mailed or dropped.
- A lock doesn't give back the hour's tokens, so if a thief has used all three, the owner waits up to an hour for hers, even once she's unlocked.
- A removed address is treated as one with no account, even for a reset request that was already waiting. Notices that were waiting still go out, in order, and ahead of any for a new account at that address.
- A LOGIN or CONFIRM that overlaps a REMOVE may count as coming before it, and any password that it set is then gone too. A reset request that's still waiting when the address is added again may be mailed or dropped.
- A removed account's address and the times of its last tokens stay in the data for an hour, or until its last notice has gone if that's later.
- A notice may come again after a crash, or five minutes after each time that the relay's answer is lost.
- A notice's day goes by the machine's clock, and counts from its change. So one that has waited that long, behind another or through an outage, is dropped at its first refusal. That may be a 5xx to the connection itself.
- After five wrong passwords for an address, whether or not it has an account, its logins get `ERR unavailable` for a short while. All of a front end's users count as one client.
- The order of replies is kept for the whole server, so one slow request delays everyone's. A request that has to queue for 2 seconds gets `ERR unavailable`. So a flood of wrong passwords delays all replies by about that long. A stalled disk can delay them for longer.
- A request that's sent before the last one on its connection is answered has only arrived once that reply has left. So another connection's later request can overtake it, a connection gets ten replies a second at most, and a shutdown can leave the rest of a long batch unanswered.
- Differences in timing are hidden only as far as holding each reply for 100 ms hides them. Mailing can still move other replies a little, and a stranger can overload the server to get past the hold, as README.md describes.
- While 100,000 reset requests are waiting to be looked up, any other gets `ERR unavailable`. So does any RESET that could take the data past 72% of the memory limit, or all memory in use past 80%, counting a kilobyte for each that's waiting. An account that's been reset holds more memory for an hour, so after a flood of real resets on a server with little to spare, RESET and LOCK can be refused for that long.
- The server closes a connection with no reply if a line is too long, if a line takes 30 seconds to arrive, if the client is idle for 5 minutes, if its unread replies block it for a minute, or if its first line looks like an HTTP request, as `LOGIN address HTTP/1.1` does.
- The server won't start with `SMTP=log`, which would put tokens in the log.
