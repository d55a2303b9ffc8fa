stet 55 sha384:26ddffcae810c9e652173bd82c143449b901fbec22662ef3d37be99e9c436ea6b13803723d2f2c6d0cbd96cded67af8a

// All that this program may access. If its code needs more, stet check says what to add.
limits src/main.stet
  may listen on ($HOST or 127.0.0.1):($PORT or 8080)
  may read $BACKUP_SENT
  // `including` lets an operator link a subfolder to another disk, which they name in MORE_DATA.
  may edit ($DATA or data) including $MORE_DATA
  // Nothing checks `State.is_valid` as the server runs, so no change may skip its proof.
  nobody may use saved_state.Tx.skip_proof
  // Only a start makes or shuts an office, and a shut one stays shut.
  only src/main may use src/office.stet
  only src/office may use members.add_admin_from_env_with, members.disable, members.allowed_by_app
  nobody may use members.add_admin_from_env, members.enable, members.set_role
  // A password changes only by the old one, or by the office's reset, which is put on record.
  only src/routes/passwords may use members.new_password, src/resetting.reset_password
  only src/resetting may use members.set_password
  nobody may use server/password_reset
  // The refusal `left_out` shows an id that the service made. No other may show a text from data.
  only src/dividing may use error.any_text
