// Counts the lines that enter and leave each species branch.
import ./history { Event, History, one_if, surplus }
import ./names
import ./scope { Scope }
import ./tree { Tree }

// A line leaves a branch at a speciation, or as a sampled gene.
pub data Account { entering: Int = 0, duplications: Int = 0, losses: Int = 0, leaving: Int = 0 }

pub spec fn is_account_of(
  account: Account,
  tree: Tree,
  events: [Event],
  origin: Size,
  species: Size,
) -> Bool {
  require species < tree.size()

  account.entering
      == one_if(species == origin) + events.count(
        event => tree.nodes[species].parent == event.species and event.kind is :speciation(_)
      )
    and account.duplications
      == events.count(event => event.species == species and event.kind is :duplication(_))
    and account.losses == events.count(event => event.species == species and event.kind is :loss)
    and account.leaving == events.count(
      event => event.species == species and event.kind is :speciation(_) | :sample(_)
    )
}

// Returns an account for each node of the species tree.
pub fn accounts(history: History) -> List<Account> {
  claim result.size == history.family.species.size()
  claim every species, account in result {
    is_account_of(account, history.family.species, history.events, history.origin(), species)
  }

  claim every account in result {
    account.leaving == account.entering + account.duplications - account.losses
  }

  tree = history.family.species
  var totals = List.filled(tree.size(), Account {})
  totals[history.origin()].entering = 1
  for at, event in history.events {
    invariant totals.size == tree.size()
    invariant every species, account in totals {
      is_account_of(account, tree, history.events[..at], history.origin(), species)
    }

    invariant every species, account in totals {
      account.leaving - account.entering - account.duplications + account.losses
        == surplus(tree, history.events[..at], species) - one_if(species == history.origin())
    }

    match event.kind {
      :sample(_) => totals[event.species].leaving += 1
      :loss => totals[event.species].losses += 1
      :duplication(_) => totals[event.species].duplications += 1
      :speciation(_) => {
        sides = tree.nodes[event.species].fork else panic("a speciation is at a fork")
        totals[event.species].leaving += 1
        totals[sides.upper].entering += 1
        totals[sides.lower].entering += 1
      }
    }
  }

  totals
}

// Returns the accounts as tab-separated text, with each ancestor after its descendants.
pub fn as_table(history: History, scope: Scope) -> Text {
  proved require scope.fits(history)

  branch_names = names.of_branches(history.family.species)
  var text = "branch\tentering\tduplications\tlosses\tleaving\n"
  for species, account in accounts(history) {
    if not scope.shows(species) { continue }
    Account { entering, duplications, losses, leaving } = account
    name = branch_names[species]
    text.add("{name}\t{entering}\t{duplications}\t{losses}\t{leaving}\n")
  }

  text
}
