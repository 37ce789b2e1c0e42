# Reviews

## 2027-01-07, of b87825b

I ran the built server beside a scripted relay, and the real `main` in the simulator where days had to pass. K is a staff key.

### Bugs, worst first

**1. A customer can tell whether an address has an account, from when her own token is mailed.**
- Input: the relay takes 50 ms to accept each mail. On nine connections, 1 ms apart, send RESET for seven addresses that are known to have accounts, then for the target, then for your own account. Time your own token's mail.
- Right: the time doesn't depend on the target. SPEC.md asks for a reset that can't be used to list accounts. README.md says that it doesn't reveal them, and admits only a weak hint, of 0.01 ms, in the replies.
- Seen: the relay accepted that mail after 96 to 111 ms for 18 of 20 targets with an account, and after 52 to 61 ms for all 20 without. So one try usually settles it. Every reply was `OK`. With a relay that takes 20 ms, it was 36 ms or more for 19 of 20, against 29 ms at most. Nothing clear showed with an instant relay, or without the seven others. I timed it at the relay, and not at an inbox.

**2. A notice is lost when the relay asks for a login, or refuses the server, with a usual 55x reply.**
- Input: `ADD ann@example.com K`, and `LOCK ann@example.com K` while the relay answers MAIL FROM with `550 5.7.1 Authentication required`. Three seconds later the relay takes mail again.
- Right: Ann gets "Your account was locked". NOTES.md says that a notice is tried until it's refused for good, which is not a reply "that refuses the connection or asks for a login".
- Seen: after one try, the log says that the notice was dropped, and she never gets it. So it goes with `553 5.7.1 Sender address rejected: not logged in` to MAIL FROM, and with `554 5.7.1 Client host rejected: Access denied` or `554 5.7.1 Relay access denied` to RCPT TO. A token's mail that met each of these was tried again, and arrived. With `530 5.7.0`, so did the notice.
- `550 SMTP AUTH is required for message submission` to RCPT TO loses both the notice and the token's mail, which NOTES.md says is tried again for an hour.

**3. A removed address stays in the data for 30 days if a token's mail to it was given up.**
- Input: `ADD ann@example.com K`, and `RESET ann@example.com`, whose mail the relay refuses with 550, as it would for the ticket's mistyped address. Then `REMOVE ann@example.com K`, with no notices waiting.
- Right: an hour later the address is in no saved row. NOTES.md and README.md both say that it stays for an hour, or until its last notice has gone.
- Seen: 28 days later, the simulator's `stored_rows()` still has a live row in `kit_jobs` with `"body":"ann@example.com"` and the time of her request, and by day 32 it's gone. The built server logs "It's kept for 2592000s". The same happens if the relay is down for 90 minutes after the RESET.

### For the owner to decide

README.md or NOTES.md names most of these, and each could hurt a user.
- **A stranger can keep an owner from logging in.** While one connection guessed at her password, her right one got `ERR unavailable` 57 times in 60. While 300 connections guessed at unknown addresses, another owner's got it 6 times in 6, and every reply took 2 s.
- **Deferred tokens hold up everyone's.** When the relay answered 450 for 200 accounts' tokens, and took other mail at once, the next owner's token waited 22 s. Behind 1,000 it waited 2 minutes, and behind 3,000 it hadn't come after 400 s. Neither file says so.
- **A relay's trouble can cost an owner the hour.** After three requests that the relay refused with 550, her fourth got `OK` and no mail, though the relay was well and she'd had no token. So did her second, after eleven minutes of lost answers. A 550 or 552 for the recipient ends a token's tries at once, which NOTES.md doesn't say.
- **Staff can't lock a stolen account while memory is full,** nor remove one to make room. With a limit of 48 MB, a right password got `ERR unavailable` then too.
- **REMOVE and then ADD clears a password, and its owner isn't told.** The log has the REMOVE, but not the ADD. If she'd had three tokens, the new account gets none for up to an hour, which is NOTES.md's open question.
- **A wrong clock bends two rules.** Three tokens, a jump of two hours, REMOVE, ADD and three more RESETs mailed six within seconds. A token that was issued while the clock was a day fast worked a day after it was mailed.
- **A batch on one connection is slow.** 3,500 ADDs took 351 s, though all got `OK`.
- **Eight mails that the relay never confirms stop a queue.** With 20 tokens and 10 notices stalled at their last line, another owner's token and notice each hadn't come after 200 s.

### Tried, with nothing wrong

- Odd addresses and passwords (IP literals, doubled dots, NULs, edge spaces, accents, nearly 4 KB), CRLF, bad UTF-8, half-closed connections, and 200 LOCKs whose clients hung up at once, all of which were logged.
- Twenty CONFIRMs of one token at once, and that token after a kill.
- LOGIN's replies, limits and timing for known and unknown addresses, also around the owner's own login. slow/timing.py showed no more than README.md says.
- A kill with the relay down and 40,000 notices waiting, half of them for removed accounts, and another with 10,000 tokens. Each arrived once, and notices in order. Relay replies that quoted a token didn't put it in the log.
- A second server on the same data is refused, a linked data folder works, and one that's moved in use refuses writes. A journal that's cut short loses its last changes, even a REMOVE, but the log says that it was torn.
