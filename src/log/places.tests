expect tidy_path("./src/net/../common.h") == "src/common.h"
expect tidy_path("../../a.h") == "../../a.h"
expect tidy_path("/usr/lib/../include/a.h") == "/usr/include/a.h"

test "a path's dots are resolved past backslashes and doubled slashes too" {
  expect tidy_path(`C:\p\a\src/../x.h`) == `C:\p\a\x.h`
  expect tidy_path(`C:\p\src\..\y.h`) == `C:\p\y.h`
  expect tidy_path(`.\app\m.py`) == `app\m.py`
  expect tidy_path("src//../z.h") == "z.h"
}

// Ways to spell a path that end where they began.
table Detour     | names: List<Text> {
  stay           | ["."]
  doubled        | [".", ""]
  down_and_up    | ["x", ".."]
  doubled_and_up | ["x", "", ".."]
  twice          | ["x", "y", "..", ".", ".."]
}

type Name = a | b

test "every spelling of a path gives its plainest one" (steps: List<(Detour?, Name, Bool)>) {
  (root, separator) = each(
    ("", "/"),
    ("/", "/"),
    ("../../", "/"),
    ("C:/", "/"),
    (`C:\`, `\`),
    (`..\`, `\`),
    (`\\server\`, `\`),
  )
  var spelled = "{root}", plainest = "{root}"
  for (detour, name, has_slash) in steps {
    after = if has_slash { "/" } else { separator }  // Windows takes either.
    if detour is some(way) { spelled.add(way.names.join(after) + after) }
    spelled.add("{name}{after}")
    plainest.add("{name}{separator}")
  }

  expect tidy_path("{spelled}x.h") == "{plainest}x.h"
}
