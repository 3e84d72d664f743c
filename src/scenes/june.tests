// The folder june, which has the letters that were sent, for scenes that revise it.
import server/scenarios { CommandResult, run_command, write_file }
import ../main { with_tool }
import ./clubs { fifteen_pairs, fifteen_tables }

// Saves the club's page and letters in the folder june, with the seating that `tables` gives.
pub fn save_as_june(club: Str, tables: Str) {
  write_file("tables/plan.txt", tables)
  expect run_command("- --revise tables --out june", input: club).exit_code == 0
}

// Runs a scene in which the fifteen pairs are in club.csv, and their plan is in june.
pub fn with_june(scene: fn()) {
  with_tool(() => {
    write_file("club.csv", fifteen_pairs())
    save_as_june(fifteen_pairs(), fifteen_tables)
    scene()
  })
}

pub fn revise_june(club: Str, flags: Str = "") -> CommandResult {
  run_command("- --revise june --effort 5 {flags}", input: club)
}
