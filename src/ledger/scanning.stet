// What the dock changes: scans, and the shipments that they go on.
part of ledger

pub fn Ledger.record_scans(edit self, scans: [Serial]) {
  claim every n: Serial {
    @is_scanned(n) == ((old self).is_scanned(n) or (scans.has(n) and @is_supplied(n)))
  }

  // Scans never free a number, whatever they suggest.
  claim every n: Serial {
    @is_spent(n) == (old self).is_spent(n) and @is_reserved(n) == (old self).is_reserved(n)
  }

  touched = @touched()
  @withheld.add_all(scans.filter(number => not touched.has(number) and @supplies(number)))
  for edit range in @ranges { range.record_scans(scans) }
}

// Puts on a shipment those of `numbers` that are supplied and scanned, and on no other shipment.
pub fn Ledger.load(edit self, id: Id, numbers: [Serial]) {
  claim if fails { self == old self }
  claim if succeeds {
    every n: Serial {
      @shipments.is_on(id, n)
        == ((old @shipments).is_on(id, n)
          or (numbers.has(n)
            and @is_supplied(n)
            and @is_scanned(n)
            and not (old @shipments).is_elsewhere(id, n)))
    }
  }

  var scanned = numbers.sorted()  // A large batch is looked up much faster in order.
  scanned.retain(number => @supplies(number) and @has_scan(number))
  @shipments.load(id, scanned)
}

// Takes cartons off a shipment, and returns how many. They stay scanned.
pub fn Ledger.unload(edit self, id: Id, numbers: [Serial]) -> Int { @shipments.unload(id, numbers) }

pub fn Ledger.close(edit self, id: Id) { @shipments.close(id) }
