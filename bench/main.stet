// Times the load in load.stet. Its answers go to standard output, so that two builds can be
// compared, and its times go to the log.

import ./load { run_both }

// An optional argument is the percentage of the firewall's addresses that are "any".
fn main() -> u8 {
  percentage = match Env.args() {
    [] => 10
    [argument] if argument.to_int() is some(n) and 0 <= n <= 100 => n
    else => {
      Log.line("usage: bench [ANY_PERCENTAGE]")
      return 2
    }
  }

  for summary in run_both(F64(percentage) / 100.0) { Console.print(summary) }
  0
}
