stet 55 sha384:26ddffcae810c9e652173bd82c143449b901fbec22662ef3d37be99e9c436ea6b13803723d2f2c6d0cbd96cded67af8a

// All that this program may access. If its code needs more, stet check says what to add.
limits src/main.stet
  // The operator's map may name any file, and any program as a reload check.
  may edit anything
  may run anything
  only src/token_map may use system.any_path
  only src/reload may use programs, exec.any_program
  only src/journal, src/replacement may use files except files.read
  // A token's text is only needed to write it to its files.
  only src/journal, src/syntax may use src/token.Token.expose
  // A settings file's bytes are only needed to edit it, and to find the tokens to hide.
  only src/failed_check, src/settings_file may use src/settings_file.SettingsFile.contents
  only src/main, src/report may use Console
