// Compares the survey with generated agencies where one client's folder goes as another's comes.
// Both hold the blank contract that stays in Forms.
import ../causes { Cause }
import ../sample_backups { Source, survey_of }

// What the new folder holds at the place of one of the old folder's manuscripts.
type Fate = lost | edited | unchanged
type Fates = List<Fate> where it.size <= 6
type Gap = Int where 0 <= it <= 2

data Handover {
  manuscripts: Fates,
  nights_between: Gap,
  deleted_earlier: Gap,  // manuscripts that the old folder no longer had
  is_blank_below: Bool,  // it's in a folder of its own, inside the client's
  has_second_blank: Bool,
}

fn Handover.blanks(self) -> List<Text> {
  first: Text = if @is_blank_below { "legal/contract" } else { "contract" }
  if @has_second_blank { [first, "spare"] } else { [first] }
}

// Each night's files, with their contents.
fn Handover.nights(self) -> List<List<(Text, Size)>> {
  var before = List<(Text, Size)>(), after = List<(Text, Size)>()
  for blank in @blanks() {
    before.push(("Austen/{blank}", 0))
    after.push(("Zola/{blank}", 0))
  }

  for number, fate in @manuscripts {
    before.push(("Austen/{number}", 10 + number))
    if fate is :edited { after.push(("Zola/{number}", 20 + number)) }
    if fate is :unchanged { after.push(("Zola/{number}", 10 + number)) }
  }

  deleted = List.filled_by(@deleted_earlier, number => ("Austen/old-{number}", Size(30 + number)))
  var nights: List<List<(Text, Size)>> = [before + deleted, before]
  for _ in 0..@nights_between { nights.push([]) }
  nights.push(after)
  nights
}

fn Handover.cause(self) -> Cause {
  at_their_places = @blanks().size + @manuscripts.count(fate => fate != :lost)
  is_shown =
    @manuscripts.has(:unchanged) or at_their_places * 2 >= @blanks().size + @manuscripts.size
  if is_shown { :renamed(:folder("Austen", "Zola")) } else { :unexplained(:new_name) }
}

test "a blank shows a rename just if other contents do, or half of the files are in place" (
  handover: Handover,
) {
  form = Source { path: "Forms/contract", contents: 0 }
  nights = handover.nights().map(files => {
    [form] + files.map(((path, contents)) => Source { path, contents })
  })

  survey = survey_of(nights, path => path == form.path)
  causes = Map.of(survey.ledger.charges(), charge => (charge.path, charge.cause))
  for blank in handover.blanks() { expect causes.get("Zola/{blank}") == handover.cause() }
}
