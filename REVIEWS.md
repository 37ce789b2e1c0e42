# Reviews

## 2027-01-07, of b87825b

I ran the built server beside a scripted relay, and the real `main` in the simulator where days had to pass. K is a staff key.

### Bugs, worst first

**1. A customer can tell whether an address has an account, from when her own token is mailed.**
- Input: the relay takes 50 ms to accept each mail. On nine connections, 1 ms apart, send RESET for seven addresses that are known to have accounts, then for the target, then for your own account. Time your own token's mail.
- Right: the time doesn't depend on the target. SPEC.md asks for a reset that can't be used to list accounts. README.md says that it doesn't reveal them, and admits only a weak hint, of 0.01 ms, in the replies.
- Seen: the relay accepted that mail after 96 to 111 ms for 18 of 20 targets with an account, and after 52 to 61 ms for all 20 without. So one try usually settles it. Every reply was `OK`. With a relay that takes 20 ms, it was 36 ms or more for 19 of 20, against 29 ms at most. Nothing clear showed with an instant relay, or without the seven others. I timed it at the relay, and not at an inbox.

**2. A notice is lost when the relay asks for a login, or refuses the server, with a usual 55x reply.**
- Input: `ADD ann@example.com K`, and `LOCK ann@example.com K` while the relay answers MAIL FROM with `550 5.7.1 Authentication required`. Three seconds later the relay takes mail again.
- Right: Ann gets "Your account was locked". NOTES.md says that a notice is tried until it's refused for good, which is not a reply "that refuses the connection or asks for a login".
- Seen: after one try, the log says that the notice was dropped, and she never gets it. So it goes with `553 5.7.1 Sender address rejected: not logged in` to MAIL FROM, and with `554 5.7.1 Client host rejected: Access denied` or `554 5.7.1 Relay access denied` to RCPT TO. A token's mail that met each of these was tried again, and arrived. With `530 5.7.0`, so did the notice.
- `550 SMTP AUTH is required for message submission` to RCPT TO loses both the notice and the token's mail, which NOTES.md says is tried again for an hour.

**3. A removed address stays in the data for 30 days if a token's mail to it was given up.**
- Input: `ADD ann@example.com K`, and `RESET ann@example.com`, whose mail the relay refuses with 550, as it would for the ticket's mistyped address. Then `REMOVE ann@example.com K`, with no notices waiting.
- Right: an hour later the address is in no saved row. NOTES.md and README.md both say that it stays for an hour, or until its last notice has gone.
- Seen: 28 days later, the simulator's `stored_rows()` still has a live row in `kit_jobs` with `"body":"ann@example.com"` and the time of her request, and by day 32 it's gone. The built server logs "It's kept for 2592000s". The same happens if the relay is down for 90 minutes after the RESET.

### For the owner to decide

README.md or NOTES.md names most of these, and each could hurt a user.
- **A stranger can keep an owner from logging in.** While one connection guessed at her password, her right one got `ERR unavailable` 57 times in 60. While 300 connections guessed at unknown addresses, another owner's got it 6 times in 6, and every reply took 2 s.
- **Deferred tokens hold up everyone's.** When the relay answered 450 for 200 accounts' tokens, and took other mail at once, the next owner's token waited 22 s. Behind 1,000 it waited 2 minutes, and behind 3,000 it hadn't come after 400 s. Neither file says so.
- **A relay's trouble can cost an owner the hour.** After three requests that the relay refused with 550, her fourth got `OK` and no mail, though the relay was well and she'd had no token. So did her second, after eleven minutes of lost answers. A 550 or 552 for the recipient ends a token's tries at once, which NOTES.md doesn't say.
- **Staff can't lock a stolen account while memory is full,** nor remove one to make room. With a limit of 48 MB, a right password got `ERR unavailable` then too.
- **REMOVE and then ADD clears a password, and its owner isn't told.** The log has the REMOVE, but not the ADD. If she'd had three tokens, the new account gets none for up to an hour, which is NOTES.md's open question.
- **A wrong clock bends two rules.** Three tokens, a jump of two hours, REMOVE, ADD and three more RESETs mailed six within seconds. A token that was issued while the clock was a day fast worked a day after it was mailed.
- **A batch on one connection is slow.** 3,500 ADDs took 351 s, though all got `OK`.
- **Eight mails that the relay never confirms stop a queue.** With 20 tokens and 10 notices stalled at their last line, another owner's token and notice each hadn't come after 200 s.

### Tried, with nothing wrong

- Odd addresses and passwords (IP literals, doubled dots, NULs, edge spaces, accents, nearly 4 KB), CRLF, bad UTF-8, half-closed connections, and 200 LOCKs whose clients hung up at once, all of which were logged.
- Twenty CONFIRMs of one token at once, and that token after a kill.
- LOGIN's replies, limits and timing for known and unknown addresses, also around the owner's own login. slow/timing.py showed no more than README.md says.
- A kill with the relay down and 40,000 notices waiting, half of them for removed accounts, and another with 10,000 tokens. Each arrived once, and notices in order. Relay replies that quoted a token didn't put it in the log.
- A second server on the same data is refused, a linked data folder works, and one that's moved in use refuses writes. A journal that's cut short loses its last changes, even a REMOVE, but the log says that it was torn.

## 2027-01-07, second review, of 366536b

The code is as it was in the first review, so its three bugs stand, and I didn't try them again. I ran the built server beside a scripted relay, and the real `main` in the simulator for clocks, long outages and public addresses.

### Bugs, worst first

**4. A backlog of token mails that fills memory never drains, though the relay is well.** It needs no staff key, only many addresses that have accounts.
- Input: with `STET_MEMORY=48M`, ADD `customer0@example.com` to `customer39999@example.com`, which takes under half of that memory. While the relay greets with `421`, send three RESETs for each, on 600 connections. That takes a minute. Then stop sending, and let the relay take mail.
- Right: the requests that got `OK` are mailed, and the server then works as before. README.md says that a working token follows if the relay is down for up to nine minutes, and that the server recovers from a full queue. Refusing more requests meanwhile is fine.
- Seen: 94,973 requests got `OK`, and in the next 15 minutes not one mail was sent. RESET and LOCK got `ERR unavailable` each minute. The log repeats "the mail wasn't sent, because confirm failed: memory is full". A restart let 16,164 out, and then mail stopped again, while RESET got `OK`.
- With 128 MB and 150,000 accounts, 83 of 220,108 were mailed in six minutes, and mail only moved again after a restart.
- It doesn't need an outage. With 48 MB, 40,000 accounts and a relay that took every mail at once, mail stopped at 20,529 of 100,301. Without an outage the 128 MB case did drain, in eight minutes, and so did 20,000 accounts in 48 MB with one.

**5. Just after the clock is set back by under a minute, a new token is mailed and then refused.** This one is small, and was seen in the simulator.
- Input: `ADD ann@example.com K`, set the clock back by 30 seconds, `RESET ann@example.com`, and CONFIRM with the token as soon as it's mailed.
- Right: `OK`. NOTES.md says that new mail waits for the clock to catch up, and only refuses a token that was issued before the clock was set back.
- Seen: the mail went after about two seconds, and its token got `ERR bad_token` until the 30 seconds had passed. So it went for steps of 5 and 55 seconds, but not of 70, nor on a server that had been idle for two minutes. An owner who asks again uses up her three tokens, and only the last works once the clock has caught up.

### For the owner to decide

- **A stranger can keep staff from locking an account.** With 128 MB and only 300 accounts, 3,100 connections sent RESETs for unknown addresses of about 250 bytes. That filled memory, and 77 of 145 LOCKs got `ERR unavailable` during that minute. With 1 GB, LOCK still worked, though the full queue refused an owner's RESET. The server recovered when the flood ended. NOTES.md gives the limit on memory, but not that a stranger can reach it.
- **A lock can be made and never logged.** In that flood with 48 MB, three LOCKs lost their connections with no reply. Their owners were told that they were locked, and the log has no line for them. README.md only promises a line for an `OK`.
- **One account's mail can pause everyone's tokens.** The relay answered one recipient with `530 5.7.0 Authentication required`, and took all other mail. Each other owner's token then waited about a minute, five times running. With 20 such accounts, one hadn't come after 200 s. Notices weren't held up.
- **LOGIN does show an account at a public address,** as README.md feared. Ann logged in from one, and 30 others then made some 600 wrong guesses at her password. Four guesses from her address all got `ERR bad_login`. After the same for an address with no account, three of the four got `ERR unavailable`.
- **Idle connections can shut staff out.** With 1,024 file descriptors, 447 clients that had each sent one line held the free slots, and a new connection's LOCK got no reply. Mail still went.

### Tried, with nothing wrong

- Settings that resemble `SMTP=log`, and empty, nameless or repeated staff keys. The server refuses to start.
- The longest address, and ones with `'`, `+`, `=`, `|` or braces, from ADD to LOGIN. Lines of 4,095 to 4,097 bytes, and a CONFIRM that's cut off before its newline, which sets nothing.
- The time that LOGIN takes for known and unknown addresses, with empty, decomposed and very long passwords. Twenty right logins at once. In the simulator, the reply after a RESET on a disk that takes 20 to 150 ms to sync.
- Sixteen other ways for the relay to fail one recipient, none of which delayed another's mail. Nine replies that quote the token, which reached neither the log nor the disk.
- Relay outages of up to 62 minutes, a relay that takes up to 400 s to confirm, a server that's stopped for days with a request waiting, and a deferred notice when a clock that's a year fast is put right. Each mail came.
- A disk that refuses every write, by a limit on file size, and then recovers. Known, locked, removed and unknown addresses got the same replies, and a token that couldn't be spent worked afterwards. I didn't try a really full disk either.
- Data from the builds before locks and before removals, with mail waiting. Going back to one is refused after a change that it can't read, so no removed or locked account came back. It does start after other changes, such as a CONFIRM, though README.md says that it won't.
