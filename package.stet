stet 56 sha384:658c0ceddce032c2ec93ad0d6c2df790ca35b82e3f3ce2910de0543e517042ed50e513aa28f6096ac7d51be6bb79e9c1

// All that this program may access. If its code needs more, stet check says what to add.
limits src/main.stet
  may listen on ($HOST or 127.0.0.1):($PORT or 8080)
  may connect to $SMTP
  may read $BACKUP_SENT
  // `including` lets an operator link a subfolder to another disk, which they name in MORE_DATA.
  may edit ($DATA or data) including $MORE_DATA

  // Otherwise a mutation could leave itself out of the proofs in src/state.stet.
  nobody may use saved_state.Tx.skip_proof

  // Other modules can write a row, but have to ask src/access.stet to read one.
  only src/access, src/state may use server/store except store.Table.put, store.Table.insert, store.Table.remove

// The sites that the page may load from or send to. It checks each address against this as it runs (stet doc NEEDS, Pages).
limits site
  may connect to self

  // A screen may stay open for days, so a day that's read once goes stale.
  only site/src/today may use Clock.now

ui site/
shared share/  // Both the server and the page may import these files, so anyone can read them.
