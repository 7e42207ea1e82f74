// Compares the survey with generated histories of edits, renames, and incomplete and unreadable
// nights. The model knows which file is which, where the survey has to work that out.
import ./causes { Cause }
import ./ledger { Charge }
import ./sample_backups { Source, survey_afresh }

type Draft = first | second
type Backup = complete | lacks_novel | lacks_folder | unread_folder | unread_novel

// One client's folder on one night. It holds a novel, and a contract that never changes, which is
// what shows a rename.
data Client { is_renamed: Bool, draft: Draft, backup: Backup }

type Later = List<[Client; 2]> where it.size <= 7

const at_first = Client { is_renamed: false, draft: :first, backup: :complete }

data History { nights: List<Client>, client: Size, reuses_names: Bool }

fn History.folder(self, night: Int) -> Text {
  renames = @nights[..night + 1].count(client => client.is_renamed)
  "clients/{@client}-{if @reuses_names { renames % 2 } else { renames }}"
}

fn History.novel(self, night: Int) -> Text { "{@folder(night)}/novel" }

fn History.sources(self, night: Size) -> List<Source> {
  contents = Size(@client * 3)
  contract = Source { path: "{@folder(night)}/contract", contents }
  novel = Source { path: @novel(night), contents: contents + 1 + Int(@nights[night].draft) }
  match @nights[night].backup {
    :complete => [contract, novel]
    :lacks_novel => [contract]
    :lacks_folder => []
    :unread_folder => [Source { path: @folder(night), contents: none }]
    :unread_novel => [contract, Source { ..novel, contents: none }]
  }
}

// What tonight's novel has to be charged to. It isn't if it changed, or may have.
fn History.cause(self, night: Size) -> Cause? {
  if @nights[night].backup is not :complete { return none }
  last = try @nights[..night].find_last_where(c => c.backup is not :lacks_novel | :lacks_folder)
  before = @nights[last]
  if before.backup is not :complete or before.draft != @nights[night].draft { return none }
  if @folder(last) != @folder(night) { return :renamed(:folder(@folder(last), @folder(night))) }
  if last == night - 1 { :unexplained(:no_difference) } else { :incomplete_night(last) }
}

// Whether the novel was unreadable under a name that it had neither when it was last read nor
// tonight. The survey doesn't take such a place for the novel's, as NOTES.md says.
fn History.was_lost_track_of(self, night: Size) -> Bool {
  last = @nights[..night].find_last_where(client => client.backup is :complete) else return false
  for between in last + 1..night {
    is_elsewhere = @folder(between) != @folder(last) and @folder(between) != @folder(night)
    if is_elsewhere and @nights[between].backup is :unread_folder | :unread_novel { return true }
  }

  false
}

// Returns each client's history, and what the survey charges.
fn survey_of(later: Later, reuses_names: Bool) -> (List<History>, List<Charge>) {
  histories = List.filled_by(2, client => {
    History { nights: [at_first] + later.map(night => night[client]), client, reuses_names }
  })

  nights = List.filled_by(later.size + 1, night => histories.flat_map(one => one.sources(night)))
  (histories, survey_afresh(nights).ledger.charges())
}

fn History.charged_to(self, night: Size, charges: [Charge]) -> Cause? {
  charges.first_where(charge => charge.night == night and charge.path == @novel(night))?.cause
}

fn check(later: Later, reuses_names: Bool) {
  (histories, charges) = survey_of(later, reuses_names)
  for history in histories {
    for night in 0..=later.size {
      if history.was_lost_track_of(night) { continue }
      expect history.charged_to(night, charges) == history.cause(night)
    }
  }
}

test "a novel is charged just if it's known to be unchanged, and to what happened" (later: Later) {
  check(later, reuses_names: false)
}

test "a novel is charged to what happened, even when folders get their old names back" (
  later: Later,
) {
  check(later, reuses_names: true)
}

test "a novel is charged to what happened, in every history of one folder over five nights" {
  var choices = List<Client>()
  for backup in Backup.all {
    for draft in Draft.all {
      if backup is not :complete and draft is :second { continue }
      for is_renamed in [false, true] { choices.push(Client { is_renamed, draft, backup }) }
    }
  }

  reuses_names = each(false, true)
  for a in choices {
    for b in choices {
      for c in choices {
        for d in choices.filter(client => client.backup is :complete) {
          check([a, b, c, d].map(client => [client, at_first]), reuses_names)
        }
      }
    }
  }
}
