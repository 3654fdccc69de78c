test "an order may come in pieces, in any case and with spaces around it" {
  var reader = Reader.new()
  expect reader.add("\n Post".bytes) == []
  expect reader.add("PONE \r\nstatus\nrecall\nres".bytes)
    == [:order(:postpone), :status, :order(:recall)]
}

test "a line that only resembles an order isn't obeyed, and doesn't hide the next" {
  var reader = Reader.new()
  line = each("recall later", "postpon", "x".repeat(5000) + "recall")
  expect reader.add(concat([line, "\nresume\n"])) == [:unknown, :order(:resume)]
}
