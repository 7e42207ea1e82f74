// Compares the survey with generated agencies whose clients all have the same blank contract. Each
// also has a novel of their own, which is what shows where their folder went.
import ./causes { Cause }
import ./copies { Snapshot }
import ./samples { stored }
import ./survey { Survey }

type Initial = a | m | z  // It sets a renamed folder's place in the order.
type Absence = Int where 0 <= it <= 2

data Client {
  nights_left_out: Absence,  // just before the last night
  new_initial: Initial?,     // if the folder is renamed for the last night
}

data Agency { clients: Clients, newcomer: Initial?, is_top_renamed: Bool }
type Clients = List<Client> where it.size <= 5

const last_night = 3

fn old_folder(number: Int) -> Text { "clients/m{number}" }

fn Agency.new_top(self) -> Str {
  if @is_top_renamed { "authors" } else { "clients" }
}

fn Agency.new_folder(self, number: Int) -> Text {
  "{@new_top()}/{(@clients[number].new_initial else :m).name}{number}"
}

// The novels' contents, by their folders.
fn Agency.novels(self, night: Int) -> List<(Text, Size)> {
  var novels = List<(Text, Size)>()
  for number, client in @clients {
    if night < last_night - client.nights_left_out { novels.push((old_folder(number), number + 1)) }
    if night == last_night { novels.push((@new_folder(number), number + 1)) }
  }

  if night == last_night and @newcomer is some(initial) {
    novels.push(("{@new_top()}/{initial.name}-new", 99))
  }

  novels.sorted()
}

// What the client's files have to be charged to on the last night.
fn Agency.cause(self, number: Int) -> Cause {
  client = @clients[number]
  if (client.new_initial else :m) != :m {
    return :renamed(:folder(old_folder(number), @new_folder(number)))
  }

  if @is_top_renamed { return :renamed(:folder("clients", "authors")) }
  if client.nights_left_out == 0 { return :unexplained(:no_difference) }
  :incomplete_night(last_night - 1 - client.nights_left_out)
}

test "a client's files are all charged to what happened to their folder" (agency: Agency) {
  var survey = Survey.new(), id = 0
  for night in 0..=last_night {
    var snapshot = Snapshot { files: Map() }
    for (folder, novel) in agency.novels(night) {
      snapshot.files["{folder}/contract"] = stored(id, 0)
      snapshot.files["{folder}/novel"] = stored(id + 1, novel)
      id += 2
    }

    survey.add(snapshot)
  }

  charges = survey.ledger.charges().filter(charge => charge.night == last_night)
  causes = Map.of(charges, charge => (charge.path, charge.cause))
  for number in 0..agency.clients.size {
    for name in ["contract", "novel"] {
      expect causes.get("{agency.new_folder(number)}/{name}") == agency.cause(number)
    }
  }
}
