// Compares the survey with generated agencies whose clients all have the same blank contract. Each
// also has a novel of their own, which is what shows where their folder went.
import ./causes { Cause }
import ./sample_backups { Source, survey_afresh }

type Initial = a | m | z  // It sets a renamed folder's place in the order.
type Absence = Int where 0 <= it <= 2

data Client {
  nights_left_out: Absence,  // just before the night of the renames
  new_initial: Initial?,     // if the folder is renamed
}

data Agency { clients: Clients, newcomer: Initial?, is_top_renamed: Bool }
type Clients = List<Client> where it.size <= 5

const rename_night = 3

fn old_folder(number: Int) -> Text { "clients/m{number}" }

fn Agency.new_top(self) -> Str {
  if @is_top_renamed { "authors" } else { "clients" }
}

fn Agency.new_folder(self, number: Int) -> Text {
  "{@new_top()}/{(@clients[number].new_initial else :m).name}{number}"
}

// The novels' contents, by their folders.
fn Agency.novels(self, night: Int) -> List<(Text, Size)> {
  var novels = List<(Text, Size)>()
  for number, client in @clients {
    if night < rename_night - client.nights_left_out {
      novels.push((old_folder(number), number + 1))
    }

    if night >= rename_night { novels.push((@new_folder(number), number + 1)) }
  }

  if night >= rename_night and @newcomer is some(initial) {
    novels.push(("{@new_top()}/{initial.name}-new", 99))
  }

  novels.sorted()
}

// What a client's file has to be charged to, once it's back under its new name.
fn Agency.cause(self, number: Int, is_late: Bool) -> Cause {
  client = @clients[number]
  if (client.new_initial else :m) != :m {
    return :renamed(:folder(old_folder(number), @new_folder(number)))
  }

  if @is_top_renamed { return :renamed(:folder("clients", "authors")) }
  if client.nights_left_out == 0 and not is_late { return :unexplained(:no_difference) }
  :incomplete_night(rename_night - 1 - client.nights_left_out)
}

test "a client's files are all charged to what happened to their folder" (agency: Agency) {
  contracts_night = rename_night + each(0, 1)  // The night of the renames may leave them out.
  survey = survey_afresh(List.filled_by(contracts_night + 1, night => {
    var sources = List<Source>()
    for (folder, novel) in agency.novels(night) {
      if not (rename_night <= night < contracts_night) {
        sources.push(Source { path: "{folder}/contract", contents: 0 })
      }

      sources.push(Source { path: "{folder}/novel", contents: novel })
    }

    sources
  }))

  causes = Map.of(survey.ledger.charges(), charge => ((charge.night, charge.path), charge.cause))
  for number in 0..agency.clients.size {
    for (name, night) in [("contract", contracts_night), ("novel", rename_night)] {
      expect causes.get((Size(night), "{agency.new_folder(number)}/{name}"))
        == agency.cause(number, is_late: night > rename_night)
    }
  }
}
