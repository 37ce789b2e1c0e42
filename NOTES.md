# Notes

## Open question
- Should CONFIRM have memory set aside for its hash, as LOGIN has from 112 MB? The library's reserve is for logins alone. So with 112 MB, or with 128 MB and many busy connections, a server that's full of accounts still refuses CONFIRM. For now that's a limit in README.md.

## Rules that must always hold
1. My token works at most once, only before it expires, and only for my account.
2. Once I'm sent a new token, my old one is void.
3. Nobody changes my password without my token. The only exceptions are a lock and a removal: staff can take my password away, but never set one.
4. Nobody learns from a reply whether my account exists, ever did or is locked, not even staff. A reset request gets the same bytes whether the account exists, is throttled, is locked, was removed or is unknown.
5. Replies leave in the order that their requests arrived, however long each took. Across connections, that's the order in which the server read them.
6. I'm never sent more than three tokens in an hour, even if the server restarts, or staff lock and unlock my account, or remove it and add it again.
7. My token never appears in a reply or a log.
8. Once staff have locked my account, nobody logs in to it, sets its password or is issued its token until they unlock or remove it, and my old password and token stay dead after that.
9. My password is never changed without a notice being queued for me. A removal ends the account, password and all, and has no notice.
10. Once my account is removed, my old password and token never work again, even if the address is added again.
11. My notice is never lost to a refusal that ends within a day of its change.
12. Other people's waiting or refused mail never keeps my token from coming.
13. Nobody learns whether my account exists from when their own mail comes, within the limit that README.md gives.

## Other rules

### Connections
- Commands and addresses can be in any case. An address has to be ASCII, and mail goes to its lower-case form.
- A request only arrives once the one before it on its connection has been answered. So another connection's later request can overtake it, and a shutdown can leave the rest of a long batch unanswered.
- One slow request delays everyone's replies. A request that has to queue for 2 seconds gets `ERR unavailable`, so a flood of wrong passwords delays all replies by about that long. A stalled disk can delay them for longer.
- The server closes a connection with no reply if a line is too long, if a line takes 30 seconds to arrive, if the client is idle for 5 minutes, if its unread replies block it for a minute, or if its first line looks like an HTTP request, as `LOGIN address HTTP/1.1` does. A line that's never finished does nothing.

### Tokens and passwords
- A token is issued, and its hour starts, just as the relay is about to take its mail. Until then the old token works, and neither a wrong token nor a throttled request voids it.
- At most three requests for an account are acted on in any hour, even if their mail can't be sent. A restart or a removal clears that count. A request that's dropped because of a lock doesn't count.
- A new password needs at least 8 characters, and can't be one of the most common. `ERR bad_password` is only sent for a good token, and doesn't spend it.
- After five wrong passwords for an address, whether or not it has an account, its logins get `ERR unavailable` for a short while. All of a front end's users count as one client.

### Staff commands
- A staff command that changes nothing waits for the disk, and can fail, just as one that changes an account does.
- The log's line for an `OK` names the key, and never shows it, as in `staff command: LOCK "ann@example.com" by sam`.
- A removed address is treated as one with no account. It stays in the data, with the times of its last tokens, for an hour, or until its last notice has gone if that's later.
- A LOGIN or CONFIRM that overlaps a LOCK or a REMOVE may count as coming before it, and any password that it set is then gone too. A reset request that's waiting gets no token while the account is locked or removed. If it's still waiting at the UNLOCK or the ADD, it may be mailed or dropped.

### Mail
- A notice gives the address, the time of the change in UTC and what the owner should do. No reply waits for it. A command that changes nothing has none, but a reset to the same password does.
- A mail's first try is put off by a random time, of up to a second for a token and up to 100 ms for a notice. Up to 100 new tokens are mailed at once, and up to 100 that are being tried again. Notices have as many places of their own.
- A mail that fails is tried again, whatever the relay's code and whichever step it answers. While the relay is down, the waits double from a second to five minutes. The wait is usually five minutes after a deferral or a refusal, and always if the try used up a token or the relay's answer was lost. A crash or a lost answer can lead to a second mail.
- A token's mail is tried for an hour from its first failure, with a new token each time, until the account has had its three. A try that fails at the mail's very end counts as one of them, and voids the old token. So three such failures, over ten minutes, leave the owner with no token for the rest of the hour.
- A notice is dropped at its first 5xx once its change is a day old, and the log says so. That holds even if it spent the day behind another or in an outage, and even if the 5xx is the relay's greeting. A deferral or an outage never drops one.
- An account's later notices wait behind one that's failing, but its tokens don't. Notices that are waiting at a removal still go out, ahead of any for a new account at that address.

### The clock
- A token is refused while the clock is before its issue, so one from a clock that was a day fast works for an hour the next day. If the clock is set back by under a minute, new mail waits for it to catch up. After any step back, mail that was already waiting may be up to ten minutes late.

### Memory and disk
- Staff commands get `ERR unavailable` once the data fills 70% of the memory limit, or the disk is full, so staff can't even lock or remove an account until there's room.
- RESET gets `ERR unavailable` while 100,000 requests are waiting to be looked up, or if it could take the data past 72% of the memory limit, or all memory in use past 80%, counting a kilobyte for each that's waiting.
- Near those shares of memory, refusals come and go, whatever the address. So a full server still takes a staff command now and then, and may refuse one RESET and take the next.
- An account that's been reset holds more memory for an hour, so on a server with little to spare, those refusals, and those of a hash, can outlast a flood of real resets by that long.

### Starting
- The server exits with code 2, and names the setting, if MAIL_FROM isn't an address, or if SMTP is `log`, which would put tokens in the log.
- Mail that an earlier build left waiting is sent.
