import system { FakeLog, FakeStdout }

test "the demo prints its five reports" {
  var stdout = FakeStdout.new()
  code = with Console = edit stdout, Log = FakeLog.new() { main() }
  expect code == 0
  expect stdout.out.utf8_lossy() == """
    Sales, from the subtotals by country and month (3 rows)
      Belgium, 2027-01       70
      France, 2027-01       245
      France, 2027-02        60
    All months, from the subtotals by country and month (3 rows)
      Belgium                70
      France                305
    Lille alone, from the entries by shop and day (5 rows)
      2027-01               200
    Lille joins Flanders, from the subtotals by region (3 rows)
      Flanders              270
      North                  45
      South                  60
    Nice refunds its sale, and Arras's is deleted, from the subtotals by region (2 rows)
      Flanders              270
      South                   0

    """
}
