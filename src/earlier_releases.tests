// Ledgers that earlier releases saved still read, and mean what they did.
import codec
import server/scenarios { CommandResult }
import ./scenes { cartons, listing, load, manifest, replace_ledger, with_acme }

fn install(hex: Str) { replace_ledger(codec.from_hex(hex) else panic("it's hex")) }

const first_release_ledger = "8214682d7aa205ba39c66713775ed1a9e682241fc09019e80318641868815681a202"
  + "241fc0901865186419e80319e7031868815681a102241fc0901867186682241fc090060101815681a102241fc090"
  + "0201018156816008785a0805"

test "a ledger that the first release saved still reads" with scenarios {
  with_acme(() => {
    install(first_release_ledger)
    expect cartons("issue acme -n 1") == CommandResult { stdout: "104\n" }
    expect listing().starts_with(
      "shipped 100, issued 101, doubtful 102, issued 103-104, untouched 105-998, shipped 999,"
    )
  })
}

test "a ledger from before shipments has none, and its scanned numbers may join one"
    with scenarios {
  with_acme(() => {
    install(first_release_ledger)
    expect cartons("shipments acme") == CommandResult {}
    expect load("T1", [100]) == CommandResult { stdout: "1 scan\n  1 scanned before: 100\n" }
    expect manifest("T1") == [100]
  })
}

// The release before `withheld` saved this, after its range had been corrected twice.
// - 100 was issued and scanned in the first range. 102 was issued there, and scanned in the third.
// - 101 was scanned and then skipped in the first range, which looks the same as 100.
// - 105 was scanned in the first range, and skipped in the second.
// - 108 was scanned in the third range, and the line has only reached 107.
const corrected_ledger = "83425214682d7a81e158a103284ad85dd6ac42666c42543100a306ba392747c6"
  + "6713775ed1a9e682241fc09019e8031864011868815681a202241fc09018661864186a186918688156816082241f"
  + "c09019f401186401186b81568160186b8156816082241fc090192c011864001864815681a202241fc09018671866"
  + "186d186c186481568160088f947de5"

test "an earlier release's scan is withheld for good, if its ledger shows it was never issued"
    with scenarios {
  with_acme(() => {
    install(corrected_ledger)
    if each(true, false) { expect cartons("issue acme -n 2").stdout == "107\n109\n" }
    expect cartons("scan acme", "100\n101\n102\n105\n108") == CommandResult {
      exit_code: 3,
      stdout: "5 scans\n  3 scanned before: 100-102\n  2 never issued, and now withheld: 105, 108\n",
    }

    expect manifest("T1") == [102, 108]
  })
}
