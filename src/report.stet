// What the analyst is shown.
import unicode
import ./findings { Finding }
import ./prices

pub fn exceptions_table(exceptions: [Finding]) -> Text {
  header: List<Text> = ["instrument", "kind", "close", "last sale", "ticks", "last sale time"]
  rows = exceptions.map(cells)
  unicode.format_table([header] + rows, [:left, :left, :right, :right, :right])
}

fn cells(finding: Finding) -> List<Text> {
  [
    finding.instrument,
    finding.kind.name,
    finding.official.map(official => prices.format(official.price)) else "",
    finding.last_sale.map(sale => prices.format(sale.price)) else "",
    finding.ticks().map(ticks => "{ticks}") else "",
    finding.last_sale.map(sale => "{sale.at}") else "",
  ]
}
