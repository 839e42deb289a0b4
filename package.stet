stet 55 sha384:26ddffcae810c9e652173bd82c143449b901fbec22662ef3d37be99e9c436ea6b13803723d2f2c6d0cbd96cded67af8a

// All that this program may access. If its code needs more, stet check says what to add.
limits src/main.stet
  may listen on $--listen
  may read $BACKUP_SENT, $--board
  may edit $--data, data

  // The claims on who may do what are in src/hearing, so no other module may act on a case.
  only src/hearing may use src/proceeding.Proceeding.move, src/proceeding.Proceeding.amend
  only src/hearing may use src/proceeding.Proceeding.withdraw, src/proceeding.Proceeding.recuse
  only src/hearing may use src/proceeding.Proceeding.call_roll, src/proceeding.Proceeding.vote
  only src/hearing may use src/proceeding.Proceeding.move_to_continue
  only src/hearing may use src/proceeding.Proceeding.take_up
  only src/hearing may use src/proceeding.Proceeding.resume_roll
  only src/hearing may use src/proceeding.Proceeding.await_latecomers
  only src/hearing may use src/proceeding.Proceeding.close_roll
  only src/hearing may use src/proceeding.Proceeding.add_signer
  only src/hearing may use src/proceeding.Proceeding.remove_signer

  // The store's rules are proved for every change.
  nobody may use saved_state.Tx.skip_proof
