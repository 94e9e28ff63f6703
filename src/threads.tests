fn tiles_to(destination: Str) -> Shipment {
  Shipment {
    origin: Name.of("Shanghai"),
    destination: Name.of(destination),
    cargo: Name.of("tiles"),
  }
}

fn address(reference: Str? = none, destination: Str? = none, is_full: Bool = false) -> Address {
  Address {
    refers_to: none,
    reference: reference.map(text => Name.of(text)),
    origin: if is_full { Name.of("SHANGHAI") } else { none },
    destination: destination.map(text => Name.of(text)),
    cargo: if is_full { Name.of("Tiles") } else { none },
  }
}

// One reference covers two routes, and one route is quoted under two references.
fn three() -> Threads {
  var threads = Threads.new()
  for (reference, destination) in [("Q-1", "Hamburg"), ("Q-1", "Genoa"), ("Q-2", "Genoa")] {
    _ = threads.find_or_open(Name.of(reference), tiles_to(destination))
  }

  threads
}

test "the same reference, route and cargo are the same negotiation" {
  var threads = three()
  expect threads.find_or_open(Name.of("q-1"), tiles_to("GENOA")) == 1
  expect threads.negotiations.size == 3
}

test "the next new reference for a shipment goes to the request that had none" {
  var threads = three()
  expect threads.waiting_for(tiles_to("Genoa")) == 3
  expect threads.waiting_for(tiles_to("Genoa")) == 3
  expect threads.find_or_open(Name.of("Q-3"), tiles_to("Genoa")) == 3
  expect threads.find_or_open(Name.of("Q-4"), tiles_to("Genoa")) == 4
}

test "an address matches the negotiations that agree with all of it" {
  expect three().matching(address("Q-1")) == [0, 1]
  expect three().matching(address("Q-1", "genoa", is_full: each(false, true))) == [1]
  expect three().matching(address(none, "Genoa", is_full: true)) == [1, 2]
  expect three().matching(address("Q-2", "Hamburg", is_full: each(false, true))).is_empty()
}

test "an address that contradicts itself resembles the negotiations of each part" {
  expect three().resembling(address("Q-2", "Hamburg", is_full: true)) == [2, 0]
}
