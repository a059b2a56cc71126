// A simulated machine with four services, for the tests that run the real main.
import file_details
import io
import server/scenarios { main_host, write_file }
import ./helpers { entry, map_of }
import ./main

// web and cron call api and db with the token "billing". api's list also has the token "audit",
// which only the auditor presents, and one that the map doesn't know of.
pub const first_files: List<(Text, Text)> = [
  ("web", "PORT=80\nTOKEN=old-secret\n"),
  ("cron", "old-secret\n"),
  ("auditor", "audit-secret\n"),
  ("api", "# Who may call\nTOKENS=\"audit-secret,old-secret,stray-secret\"\n"),
  ("db", "old-secret\n"),
]

pub fn with_services(scene: fn()) {
  scenarios.run(main.main, autostart: false, () => {
    write_file("map.json", map_of([
      entry("billing", "web:TOKEN cron", "api:TOKENS db"),
      entry("audit", "auditor", "api:TOKENS"),
    ]))
    for (name, contents) in first_files {
      write_file(name, contents)
      set_mode(name, 0o640)
    }

    scene()
  })
}

pub fn set_mode(name: Str, mode: Int) {
  main_host().run_function(() => {
    file_details.chmod("./{name}", mode) catch e { panic("{e}") }
    io.sync("./{name}") catch e { panic("{e}") }
  })
}
