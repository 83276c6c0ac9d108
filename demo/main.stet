// Two users of the package: a web router, and a lab instrument that names its files.

import ./instrument
import ./router

fn main() {
  router.show()
  Console.print("")
  instrument.show()
}
