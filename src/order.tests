import ./history { infer }
import ./samples { Sample, family_of }

// Counts the crossings pair by pair.
fn crossings_in(history: History, order: [Size]) -> Int {
  var count = 0
  for position, first in order {
    :speciation(above) = history.events[first].kind else continue
    for second in order[position + 1..] {
      :speciation(below) = history.events[second].kind else continue
      if history.events[first].species == history.events[second].species
          and history.events[above.lower].kind is not :loss
          and history.events[below.upper].kind is not :loss {
        count += 1
      }
    }
  }

  count
}

// Every order of an event's descendants that comes from swapping the copies of duplications.
fn all_orders(history: History, event: Size) -> List<List<Size>> {
  start: List<Size> = [event]
  copies = history.events[event].copies() else return [start]
  var orders = List<List<Size>>()
  lower_orders = all_orders(history, copies.lower)
  for upper in all_orders(history, copies.upper) {
    for lower in lower_orders {
      orders.push(start + upper + lower)
      if history.events[event].kind is :duplication(_) { orders.push(start + lower + upper) }
    }
  }

  orders
}

fn gene_names(history: History) -> Text {
  var names = List<Text>()
  for event in top_to_bottom(history) {
    if history.events[event].kind is :sample(gene) {
      names.push(history.family.genes.nodes[gene].name)
    }
  }

  names.join(" ")
}

test "a copy that only survives above goes on top" {
  expect gene_names(infer(family_of("(A,B);", "((a1,b1),a2);"))) == "a2 a1 b1"
  expect gene_names(infer(family_of("(A,B);", "(b2,(a1,b1));"))) == "a1 b1 b2"
}

test "a tie keeps the order as written" {
  expect gene_names(infer(family_of("(A,B);", "((a2,b2),(a1,b1));"))) == "a2 b2 a1 b1"
}

test "no way of swapping copies has fewer crossings" (sample: Sample) {
  history = infer(sample.family())
  chosen = top_to_bottom(history)
  orders = all_orders(history, history.first_event())
  expect orders.has(chosen)
  expect orders.map(order => crossings_in(history, order)).min() == crossings_in(history, chosen)
}
