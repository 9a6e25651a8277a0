// Fits a full disk of 86,784 lines of 5424 samples into budgets. It needs 1.4 GB, and takes about
// 15 s if it's built, but many minutes in the gate's kind of build.
//
//   stet build slow/full_width_scan.stet -o tmp/full_width_scan && tmp/full_width_scan
import ../test/full_scan

fn main() {
  full_scan.send_full_disk(width: 5424)
  Console.print("The disk kept to its budgets and its lines' terms.")
}
