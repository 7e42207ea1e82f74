import ./causes { Cause }
import ./ledger { Charge, Verdict }
import ./sample_backups { Source, survey_afresh }

// Takes each night as words such as "a/f=7", where a file has contents 7. Every file is stored
// afresh each night. A word such as "a?" marks a path that couldn't be examined.
fn survey_of(nights: [Str]) -> Survey {
  survey_afresh(nights.map(night => night.words().map(source_of)))
}

fn source_of(word: Str) -> Source {
  (path, some(number)) = word.cut('=')
    else return Source { path: word.trim_suffix("?"), contents: none }
  Source { path, contents: Size(number.to_int() else panic("it's a number")) }
}

// The causes of the last night's charges.
fn last_causes(nights: [Str]) -> List<Cause> {
  charges = survey_of(nights).ledger.charges()
  charges.filter(charge => charge.night == nights.size - 1).map(charge => charge.cause)
}

// The verdict on the last file of the last night.
fn last_verdict(nights: [Str]) -> Verdict? { survey_of(nights).ledger.entries.last()?.verdict }

test "an undone edit is a real change, even across a night that lacked the file" {
  expect last_causes(["f=1", "f=2", "f=1"]).is_empty()
  expect last_causes(["f=1", "f=2", "", "f=1"]).is_empty()
  expect last_causes(["f=1 g=2", "f=2 g=1"]).is_empty()
}

test "a file that comes back was missing from an incomplete night" {
  expect last_causes(["f=1", "", "f=1"]) == [:incomplete_night(0)]
  expect last_causes(["f=1", "f=1", "", "", "f=1"]) == [:incomplete_night(1)]
}

test "a rename is found from last night, or across an incomplete one" {
  expect last_causes(["a/f=1", "b/f=1"]) == [:renamed(:folder("a", "b"))]
  expect last_causes(["a/f=1", "", "b/f=1"]) == [:renamed(:folder("a", "b"))]
  expect last_causes(["a/f=1", "a/f=2 b/f=1"]) == [:renamed(:file("a/f", "b/f"))]
}

test "of the names that a file has left, it came from the latest" {
  expect last_causes(["a/f=1", "b/f=2", "b/f=1", "", "c/f=1"]) == [:renamed(:folder("b", "c"))]
}

test "a folder that gets its old name back was renamed, and wasn't missing" {
  expect last_causes(["a/f=1", "b/f=1", "a/f=1"]) == [:renamed(:folder("b", "a"))]
  expect last_causes(["a/f=1", "b/f=1", "b/f=2", "a/f=2"]) == [:renamed(:folder("b", "a"))]
}

test "a duplicate isn't a rename" {
  expect last_causes(["a/f=1", "a/f=1 b/f=1"])
    == [:unexplained(:no_difference), :unexplained(:new_name)]
}

test "what couldn't be examined isn't taken to be missing or moved" {
  expect last_causes(["a/x/f=1", each("?", "a?", "a/x?", "a/x/f?"), "a/x/f=1"]).is_empty()
  expect last_causes(["a/f=1", "a? b/f=1"]) == [:unexplained(:new_name)]
  expect last_causes(["ab/f=1", "a?", "ab/f=1"]) == [:incomplete_night(0)]
}

test "a name that's first seen after its folder couldn't be examined isn't charged" {
  unread = each("?", "a?", "a/x?", "a/x/g?")
  expect last_verdict(["f=1", "f=1 {unread}", "f=1 a/x/g=1"]) == :not_judged
}

test "a file isn't judged if its place couldn't be examined on any night since it was seen" {
  unread = each("?", "x?", "x/f?")
  expect last_verdict(["x/f=1", unread, "", "x/f=1"]) == :not_judged
  expect last_verdict(["x/f=1", "", unread, "", "x/f=1"]) == :not_judged
  expect last_verdict(["x/f=1", unread, "", "y/f=1"]) == :not_judged
  expect last_verdict(["x/f=1", unread, "y/f=1"]) == :not_judged
  expect last_verdict(["g=1", "x/f?", "", "x/f=1"]) == :not_judged
}

test "a night that couldn't be examined doesn't let off what's seen after it" {
  expect last_causes(["x/f=1", each("?", "x?", "x/f?"), "x/f=1", "", "x/f=1"])
    == [:incomplete_night(2)]
  expect last_causes(["x/f=1", "?", "x/f=1", "y/f=1"]) == [:renamed(:folder("x", "y"))]
  expect last_causes(["x/f=1", "y?", "", "x/f=1"]) == [:incomplete_night(0)]
}

test "an undone edit is a real change in a renamed folder too" {
  before = ["C/Austen/g=5 C/Eliot/e=6 C/Austen/f=1", "C/Austen/g=5 C/Eliot/e=6 C/Austen/f=2"]
  tonight = each(
    "A/Austen/g=5 C/Eliot/e=6 A/Austen/f=1",
    "A/Austen/g=5 A/Eliot/e=6 A/Austen/f=1",
    "g=5 C/Eliot/e=6 f=1",
    "A/Austen/g=5 C/Austen/new=7 A/Austen/f=1",
    "A/Austen/g=5 C/Austen/f=7 A/Austen/f=1",
  )

  expect last_verdict(before + [tonight]) is some(:changed(_))
  expect last_verdict(before + ["", tonight]) is some(:changed(_))
}

test "a renamed folder's other files are still charged, if one has an edit undone" {
  expect last_causes(["a/f=1 a/g=5", "a/f=2 a/g=5", "b/f=1 b/g=5"]) == [:renamed(:folder("a", "b"))]
}

test "a change in a renamed folder isn't taken for a move, or for a return" {
  // Two files swap their contents.
  expect last_causes(["a/f=1 a/g=2 a/h=3", "b/f=2 b/g=1 b/h=3"]) == [:renamed(:folder("a", "b"))]

  // One of the two is missing on the night of the rename, and wasn't moved over the other.
  expect last_verdict(["a/f=1 a/g=2 a/h=3", "b/g=1 b/h=3", "b/g=1 b/h=3 b/f=2"])
    is some(:changed(_))

  // A twin of the new contents is deleted.
  expect last_verdict(["a/g=5 a/x/f=2 old/f=1", "b/g=5 b/x/f=1"]) is some(:changed(_))

  // The new name once held the new contents.
  expect last_verdict(["a/f=1", "b/f=2 b/g=5", "a/g=5 a/f=1"]) is some(:changed(_))
}

test "a change is followed through folders that are split or merged" {
  expect last_verdict(["a/g=5 a/h=6 a/i=7 a/f=2 t=1", "b/g=5 b/h=6 c/i=7 t=1 c/f=1"])
    is some(:changed(_))
  expect last_verdict(["a/g=5 a/h=6 b/i=7 b/f=2 t=1", "c/g=5 c/h=6 c/i=7 t=1 c/f=1"])
    is some(:changed(_))
}

test "a file that's missing when its folder is renamed goes along with it" {
  before = ["a/f=1 a/g=5", "a/f=2 a/g=5", "b/g=5"]
  expect last_verdict(before + ["b/g=5 b/f=1"]) is some(:changed(_))
  expect last_verdict(before + ["c/g=5", "c/g=5", "c/g=5 c/f=1"]) is some(:changed(_))
  expect last_verdict(before + ["b/new=6 c/g=5 c/f=1"]) is some(:changed(_))
  expect last_verdict(["a/f=1 a/g=5", "a/g=5", "b/g=5", "b/g=5 b/f=5"]) is some(:changed(_))
  expect last_verdict(before + ["b/g=5 b/f=2"])
    is some(:needless(Charge { cause: :renamed(:folder("a", "b")), .. }))

  // Once it's back, what it held under its old name doesn't matter.
  expect last_verdict(before + ["b/g=5 b/f=1", "b/g=5", "b/g=5 b/f=1"])
    is some(:needless(Charge { cause: :incomplete_night(3), .. }))
}

test "a file isn't judged if its place in the old folder couldn't be examined" {
  expect last_verdict(["t=1 a/g=5", "t=1 a/g=5 a/x?", "t=1 b/g=5 b/x/f=1"]) == :not_judged
}

test "a file isn't judged if its renamed folder couldn't be examined under its new name" {
  expect last_verdict(["a/f=1 a/g=5", "b/g=5", "b?", "", "b/g=5 b/f=1"]) == :not_judged
  expect last_verdict(["a/f=1", "b?", "", "b/f=1"]) == :not_judged
  expect last_verdict(["t=1 a/f=2 a/g=5", "t=1 b?", "t=1 b/g=5", "t=1 b/g=5 b/f=1"]) == :not_judged
}

test "a rename doesn't let off a duplicate, or a namesake from another folder" {
  duplicate = Cause.unexplained(:new_name)
  expect last_causes(["a/g=5", "b/g=5 b/h=5"]) == [:renamed(:folder("a", "b")), duplicate]
  expect last_causes(["a/f=2 a/g=5 t=1", "a/f=2 b/g=5 t=1 b/f=1"]).last() == duplicate
  expect last_causes(["a/f=2 a/g=5 t=1", "a/h=6 b/g=5 t=1", "a/h=6 b/g=5 t=1 b/f=1"]).last()
    == duplicate

  // One file strays from a to y, while a becomes x and b becomes y.
  expect last_causes(["a/f=1 a/g=2 a/h=3 b/f=4 b/i=5", "x/f=1 x/g=2 y/h=3 y/f=4 y/i=5"]).size == 5
}

test "a file that comes back is neither end of a rename" {
  expect last_causes(["a/f=1", "", "a/f=1 b/f=1"])
    == [:incomplete_night(0), :unexplained(:new_name)]
  expect last_causes(["a/f=1 b/f=1", "a/f=1", "b/f=1 c/f=1"])
    == [:incomplete_night(0), :renamed(:folder("a", "c"))]
}

test "a file that couldn't be read isn't judged when it moves apart from its folder" {
  expect last_verdict(["a/f=1 a/g=2 a/h=3 b/i=4 b/j=5", "a/f?", "x/g=2 x/h=3 y/i=4 y/j=5 y/f=1"])
    == :not_judged
}

test "a change isn't charged because a twin made its file seem to move" {
  // Night 1 leaves out a's contract, just as a new client gets the same blank one.
  expect last_verdict(["a/f=1 t=2", "b/f=1 t=2", "b/f=1 t=2 a/f=2"]) is some(:changed(_))
  expect last_verdict(["a/f=1", "b/f=1", "b/f=1 a?", "b/f=1", "b/f=1 a/f=1"]) == :not_judged

  // The new contents left another name too, but before the file was last seen.
  expect last_verdict(["a/f=1 c/f=2", "a/f=1", "b/f=1", "b/f=1 a/f=2"]) is some(:changed(_))
}

test "a file that comes back as it was isn't a duplicate, though a twin made it seem to move" {
  newcomer = "b/f=1 b/g=3"
  expect last_causes(["a/f=1 a/g=2", newcomer, "a/f=1 a/g=2 {newcomer}"]).first_items(2)
    == [:incomplete_night(0), :incomplete_night(0)]
}

test "twins follow their own folders when those are renamed after an incomplete night" {
  // A new client comes first in the order, with the same blank contract.
  renamed = Cause.renamed(:folder("C", "A"))
  expect last_causes([
    "C/b/contract=0 C/b/novel=1 C/c/contract=0 C/c/novel=2",
    "",
    "A/a/contract=0 A/b/contract=0 A/b/novel=1 A/c/contract=0 A/c/novel=2",
  ]) == [:unexplained(:new_name), renamed, renamed, renamed, renamed]
}

test "a file that was edited as its folder was renamed follows it back" {
  renamed = Cause.renamed(:folder("b", "a"))
  before = ["a/f=1 a/g=5", "b/f=2 b/g=5"]
  expect last_causes(before + ["a/f=2 a/g=5"]) == [renamed, renamed]
  expect last_causes(before + ["b/f=1 b/g=5", "a/f=1 a/g=5"]) == [renamed, renamed]
}

test "an edit that's undone as its file moves alone is a real change" {
  expect last_verdict(["Clients/novel=1", "Clients/novel=2", "Submitted/novel=1"])
    is some(:changed(_))
}

test "a new name is let off only by a namesake with other contents, that has just gone" {
  duplicate = Cause.unexplained(:new_name)
  expect last_verdict(["t=1 a/f=2", "t=1 b/f=1"]) is some(:changed(_))
  expect last_verdict(["t=1 a/f=2", "t=1 b/f=1 c/f=1"]) is some(:changed(_))
  expect last_causes(["t=1 a/g=2", "t=1 b/f=1"]).last() == duplicate
  expect last_causes(["t=1 a/f=2", "t=1", "t=1 b/f=1"]).last() == duplicate
  expect last_causes(["t=1 a/f=2", "t=1 {each("a/f=2", "a/f=3", "a?")} b/f=1"]).last() == duplicate
}

test "a namesake that was seen to go elsewhere lets nothing off" {
  elsewhere = each("c/f=2", "c/renamed=2", "c/g=5 c/f=3")
  expect last_causes(["t=1 a/f=2 a/g=5", "t=1 {elsewhere} b/f=1"]).last() == :unexplained(:new_name)
}

test "a namesake that goes doesn't let off a rename, or a file that was left out" {
  expect last_causes(["a/f=1 x/f=2", "b/f=1"]) == [:renamed(:folder("a", "b"))]
  expect last_causes(["a/f=1 x/f=2", "x/f=2", "b/f=1"]) == [:renamed(:folder("a", "b"))]
  expect last_causes(["a/f=1 x/f=2", "x/f=2", "a/f=1"]) == [:incomplete_night(0)]

  // One newcomer can't be both of the files that were left out.
  expect last_causes(["a/f=1 b/f=2", "x/f=3", "a/f=1 b/f=2"])
    == [:incomplete_night(0), :incomplete_night(0)]
}

test "a newcomer that stays doesn't take the place of a namesake that was left out" {
  expect last_causes(["a/f=1", "x/f=2", "x/f=2 a/f=1"]).last() == :incomplete_night(0)
  expect last_causes(["a/f=1", "x/f=2", "x/f=2 b/f=1"]).last() == :renamed(:folder("a", "b"))
}

test "a blank that a new client gets doesn't make a deleted client's folder the new one" {
  client = "C/Austen/contract=0 " + List.filled_by(6, n => "C/Austen/{n}={n + 1}").join(" ")
  forms = "Forms/contract=0"
  expect last_causes(["{forms} {client}", forms, "{forms} C/Zola/contract=0"]).last()
    == :unexplained(:new_name)
}

const austen = "a/blank=0 a/emma=1 a/sanditon=2"

test "a blank stays put if its other name is only back tonight, or can't be examined" {
  expect last_causes(["t=0 {austen}", "", "t=0 z/blank=0"]).last() == :unexplained(:new_name)
  expect last_causes(["t=0 {austen}", "t? z/blank=0"]) == [:unexplained(:new_name)]
}

test "contents that stay nowhere else show a rename by themselves" {
  expect last_causes([austen, "z/blank=0"]) == [:renamed(:folder("a", "z"))]
}

test "a blank can be moved as a file, or follow its folder late" {
  expect last_causes(["t=0 {austen}", "t=0 a/emma=1 z/blank=0"]).last()
    == :renamed(:file("a/blank", "z/blank"))
  expect last_causes(["t=0 {austen} a/x=3 a/y=4", "t=0 z/emma=1", "t=0 z/emma=1 z/blank=0"]).last()
    == :renamed(:folder("a", "z"))
}

test "two different blanks show a rename together" {
  forms = "t=0 u=9"
  expect last_causes(["{forms} {austen} a/x=3 a/form=9", "{forms} z/form=9 z/blank=0"]).last()
    == :renamed(:folder("a", "z"))
}

test "a rename that isn't shown has no bearing on the old folder's other files" {
  before = ["t=0 {austen} a/x=3 a/y=4", "t=0", "t=0 z/blank=0"]
  expect last_causes(before + ["t=0 z/blank=0 z/emma=0"]).last() == :unexplained(:new_name)
  expect last_causes(before + ["t=0 z/blank=0 {austen}"]).last_items(3)
    == List.filled(3, Cause.incomplete_night(0))
}

test "a deleted client's blank doesn't hide where another blank went that night" {
  expect last_causes(["t=0 {austen} b/blank=0 b/f=3 b/g=4", "t=0 y/blank=0 z/f=5 z/g=6 z/blank=0"])
      .last_items(2)
    == [:unexplained(:new_name), :renamed(:folder("b", "z"))]
  expect last_causes(["t=0 {austen} b/blank=0 b/f=3", "t=0 b/f=3 z/blank=0"]).last()
    == :renamed(:file("b/blank", "z/blank"))
}

test "a folder isn't renamed to a deeper one that it already had, or if it holds anything else" {
  moved = Cause.renamed(:file("f", "D/f"))
  expect last_causes(["D/g=2 f=1", "D/g=2 D/f=1"]).last() == moved
  expect last_causes(["D/g=2 f=1", each("", "D/g=2"), "D/g=2 D/f=1"]).last() == moved
  expect last_causes(["f=1", "{each("g=2", "x/g=2", "x?")} D/f=1"]).last() == moved
  expect last_causes(["f=1", "D/x? D/f=1"]) == [:renamed(:folder("", "D"))]
}

test "a change is followed into a deeper folder" {
  before = ["f=1 g=5 h=6", "f=2 g=5 h=6"]
  expect last_verdict(before + ["D/g=5 D/f=1"]) is some(:changed(_))
  expect last_verdict(before + ["D/g=5", "D/g=5 D/f=1"]) is some(:changed(_))
  expect last_verdict([
    "t=1 a/f=2 a/g=5 h=6",
    "t=1 b/g=5 h=6",
    "D/t=1",
    "D/t=1 D/h=6",
    "D/t=1 D/b/f=1",
  ]) is some(:changed(_))
}

type Few = Int where 0 <= it <= 2
type Folders = List<Bool> where it.size <= 3

// A file with its contents, or else a path that can't be read.
data Found { folders: Folders, name: Few, contents: Few? }

type Drawn = List<List<Found>> where it.size <= 6

test "whatever the snapshots hold, a renamed folder has no file left outside its new place" (
  drawn: Drawn,
) {
  nights = drawn.map(found => Map.of(found, one => {
    (one.folders.map(is_a => if is_a { "a/" } else { "b/" }).join("") + "{one.name}", one.contents)
  }))

  sources = nights.map(files => files.map((path, contents) => Source { path, contents }))
  for charge in survey_afresh(sources).ledger.charges() {
    :renamed(:folder(from, to)) = charge.cause else continue
    for path, contents in nights[charge.night] {
      if contents is none or not (from == "" or path.starts_with("{from}/")) { continue }
      expect path.starts_with("{to}/") and to.size > from.size
    }
  }
}
