stet 55 sha384:26ddffcae810c9e652173bd82c143449b901fbec22662ef3d37be99e9c436ea6b13803723d2f2c6d0cbd96cded67af8a

// All that this program may access. If its code needs more, stet check says what to add.
limits src/main.stet
  may listen on ($HOST or 127.0.0.1):($PORT or 8080)
  may read $BACKUP_SENT
  // `including` lets an operator link a subfolder to another disk, which they name in MORE_DATA.
  may edit ($DATA or data) including $MORE_DATA
  nobody may use saved_state.Tx.skip_proof
  // `by_name` misses a name that's an email address. A child's login is only digits.
  only src/guardian_routes may use members.Members.by_name
  // Rendering doesn't look at what's retired, so a child's text has to come through src/reading.
  only src/reading, src/moderation may use src/render.render
  // These pages show what's retired, so they're only for a moderator.
  only src/moderator_routes may use src/moderation.all_messages, src/moderation.queue
  // src/timeline hides the replies under a hidden post. src/privacy is only a proof.
  only src/timeline, src/privacy may use src/reading.message, src/reading.quote
  only src/timeline may use src/reading.under_shown_post
