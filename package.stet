stet 55 sha384:26ddffcae810c9e652173bd82c143449b901fbec22662ef3d37be99e9c436ea6b13803723d2f2c6d0cbd96cded67af8a

// All that this program may access. If its code needs more, stet check says what to add.
limits src/main.stet
  may listen on $--listen
  may read $BACKUP_SENT
  may edit $DATA, data
  may connect to $SMTP
  // Tokens leave only by mail, from the one module that can read them.
  only src/tokens may use server/mail except mail.relay_plain, mail.send, mail.verdict
  // Neither of the others can read a token. One chooses the relay, and the other sends notices.
  only src/mailer may use mail.relay_plain
  only src/outbox, src/tokens may use mail.send, mail.verdict
  nobody may use saved_state.Tx.skip_proof
