// Finds the events that stand for guessed gene ancestors.
import ./history { Event, History, traces }

// The events that are gene ancestors are those where two surviving lines part.
spec fn is_ancestor(events: [Event], at: Size) -> Bool {
  match events[at].kind {
    :duplication(copies) | :speciation(copies) => every next in [copies.upper, copies.lower] {
      next < at and events[next].kind is not :loss
    }
    :sample(_) | :loss => false
  }
}

// Says for each event whether it's a guess.
pub fn of_events(history: History) -> List<Bool> {
  claim result.size == history.events.size
  claim every at, is_guess in result {
    if is_guess { is_ancestor(history.events, at) }
  }

  claim every at, is_guess in result {
    every gene, evidence in history.family.evidence {
      if is_ancestor(history.events, at) and traces(history.family, history.events, at, gene) {
        is_guess == (evidence is :guessed)
      }
    }
  }

  genes = genes_reached(history)
  List.filled_by(history.events.size, at => {
    parts_survivors(history.events, at)
      and genes[at] is some(gene)
      and history.family.evidence[gene] is :guessed
  })
}

// Whether both of an event's copies survive.
fn parts_survivors(events: [Event], at: Size) -> Bool {
  events[at].copies() is some(copies)
    and events[copies.upper].kind is not :loss
    and events[copies.lower].kind is not :loss
}

// Returns the gene node that each event is, or that its one surviving line leads to.
fn genes_reached(history: History) -> List<Size?> {
  claim result.size == history.events.size
  claim every at in 0..result.size {
    every gene in 0..history.family.genes.size() {
      if traces(history.family, history.events, at, gene) { result[at] == gene }
    }
  }

  events = history.events
  var genes = List<Size?>()
  for at, event in events {
    invariant genes.size == at

    genes.push(match event.kind {
      :sample(gene) => gene
      :loss => none
      :duplication(copies) | :speciation(copies) => if events[copies.upper].kind is :loss {
        genes[copies.lower]
      } else if events[copies.lower].kind is :loss {
        genes[copies.upper]
      } else {
        child = genes[copies.upper] else panic("a line that isn't lost leads to a gene")
        history.family.genes.nodes[child].parent
      }
    })
  }

  genes
}
