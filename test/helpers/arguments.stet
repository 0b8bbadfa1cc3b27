// The gate runs each script with no arguments. By hand, some take a number, to do more.

pub fn number_of(what: Str) -> Int? {
  match Env.args() {
    [] => none
    [word] if word.to_int() is some(number) and number > 0 => number
    else => panic("give the number of {what}, or nothing")
  }
}
