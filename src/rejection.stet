// Why a line was rejected. A rejected line changes nothing.
pub table Rejection  | message: Str {
  unknown_command    | "there is no such command"
  bad_arguments      | "the command has the wrong number of arguments"
  bad_name           | "a name is 1 to 64 letters, digits or any of - _ . :"
  bad_seconds        | "a washout is 0 to 2592000 seconds, and a timeout is 1 to 2592000"
  unknown_experiment | "there is no such experiment"
  conflict           | "this contradicts an earlier line, which stands"
}

pub fn Rejection.reply(self) -> Text { "ERR {@name} {@message}" }
