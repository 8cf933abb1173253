// Numbers to try, for someone who has none to hand.

const savings_file: [u8] = embed "../samples/savings.txt"
const sleep_file: [u8] = embed "../samples/sleep.txt"
const tall_file: [u8] = embed "../samples/tall.txt"

pub table Sample | about: Str                                         | file: [u8] {
  savings        | "this is somebody's savings. last March the boiler broke." | savings_file
  sleep          | "this is how many hours my mum slept in November." | sleep_file
  tall           | "this is how tall i am, in centimeters."           | tall_file
}
