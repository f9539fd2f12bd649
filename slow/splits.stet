// Does all that test/run.stet does, and splits off every letter, so that each pair has a cell.
//
//     stet build
//     DATA=$(mktemp -d) PROGRAM=tmp/main PORT=8099 URL=http://127.0.0.1:8099 stet run slow/splits.stet
import /test/run

fn main() { run.check_largest_fonts(split_count: run.letter_count) }
