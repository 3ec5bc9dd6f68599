// What the tests that look into plans share.

import ./pass { Code, Pass }

pub fn code_of(pass: Pass) -> read Code {
  :code(code) = pass.method else panic("it isn't a filter's pass")
  code
}
