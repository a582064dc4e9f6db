// Small hand-made railways for the tests.
import ./mail { Contents, Mail }
import ./railway { Heading, Line, Station, Train }

pub fn train(line: Line, heading: Heading, starts: i32, room: u8 = 1) -> Train {
  Train { number: Int(starts) * 10 + Int(line) * 2 + Int(heading), line, heading, starts, room }
}

pub fn mail(
  contents: Contents,
  from: Station,
  to: Station,
  due: Int = 36,
  posted: Int = 0,
) -> Mail {
  Mail { contents, from, to, posted, due }
}
