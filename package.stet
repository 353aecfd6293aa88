stet 55 sha384:26ddffcae810c9e652173bd82c143449b901fbec22662ef3d37be99e9c436ea6b13803723d2f2c6d0cbd96cded67af8a

// All that this program may access. If its code needs more, stet check says what to add.
limits src/main.stet
  may listen on ($HOST or 127.0.0.1):($PORT or 8080)
  may read $BACKUP_SENT
  // `including` lets an operator link a subfolder to another disk, which they name in MORE_DATA.
  may edit ($DATA or data) including $MORE_DATA
  // The rules about scores in src/state.stet are only proved, so nothing would stop such a change.
  nobody may use saved_state.Tx.skip_proof
  // A request's long work has to wait its turn, or a rush of them could fill the memory.
  only src/turns may use http.Request.compute
  // It passes over a name with an @. Use `accounts.find_by_name`.
  nobody may use members.Members.by_name
  // An organizer who has been retired stays so, and keeps their name from being used again.
  nobody may use members.enable, members.remove_account
