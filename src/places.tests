import ./wording

// Takes words such as "folder/file=cost".
fn listing(files: Str) -> Text {
  listed = files.words().map(word => {
    (path, cost) = word.cut('=')
    Appearance { night: 1, path, cost: Size(cost?.to_int() else 1) }
  })

  find(listed).map(share => "{wording.place(share)} {share.cost}").join(", ")
}

// A quarter is enough, and a file's copies add up.
expect listing("a b c d") == "a 1, b 1, c 1, d 1"
expect listing("a b c d e") == "./ 5"
expect listing("Mail/inbox Mail/inbox Mail/inbox") == "Mail/inbox 3"

// What's listed doesn't count for the folders above it.
expect listing("x/a=50 x/b=24 y/c=13 y/d=13") == "x/a 50, y/ 26, rest of ./ 24"
expect listing("x/y/a=50 x/y/b=20 x/c=20 d=10") == "x/y/a 50, rest of x/ 40, rest of ./ 10"

// A folder holds only what's really beneath it.
expect listing("xy=50 x/a=20 x/b=20 z=10") == "xy 50, x/ 40, rest of ./ 10"
expect listing("x=2 x/a x/b y/a y/b y/c y/d") == "y/ 4, x 2, x/ 2"

// Among equals, a folder comes before what it holds.
expect listing("x/a=2 x/b x/c x.old=2 y z") == "rest of ./ 2, rest of x/ 2, x.old 2, x/a 2"

type Name = a | b | ab
type Steps = List<Name> where 1 <= it.size <= 4
type Cost = Int where 1 <= it <= 6

// NOTES.md's rule for "where", by recursion. Returns what it lists at and below this folder.
fn model(files: [Appearance], folder: Str, total: Int) -> List<Share> {
  prefix = if folder.is_empty() { "" } else { "{folder}/" }
  inside = files.filter(file => file.path.starts_with(prefix))
  if inside.is_empty() { return [] }
  var shares = List<Share>()
  for name in Name.all {
    path = "{prefix}{name.name}"
    cost = inside.filter(file => file.path == path).sum(file => file.cost)
    if cost * 4 >= total {
      shares.push(Share { place: Place { path, is_folder: false }, cost, is_rest: false })
    }

    shares += model(inside, path, total)
  }

  left = inside.sum(file => file.cost) - shares.sum(share => share.cost)
  if left * 4 >= total or (folder.is_empty() and left > 0) {
    place = Place { path: folder, is_folder: true }
    shares.push(Share { place, cost: left, is_rest: not shares.is_empty() })
  }

  shares
}

test "the places are those of a plain model, and add up to the cost" (drawn: List<(Steps, Cost)>) {
  files = drawn.map(((steps, cost)) => {
    Appearance { night: 1, path: steps.map(name => name.name).join("/"), cost }
  })

  (shares, total) = (find(files), files.sum(file => file.cost))
  expect Set.of(shares) == Set.of(model(files, "", total))
  expect shares.sum(share => share.cost) == total
  expect shares.map(share => (-share.cost, copy share.place.path)).is_sorted()
}
