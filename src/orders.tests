test "an order may come in pieces, in any case and with spaces around it" {
  var reader = Reader.new()
  expect reader.add("\n Post".bytes) == []
  expect reader.add("PONE \r\nstatus\nrecall\nres".bytes)
    == [:order(:postpone), :status, :order(:recall)]
}

test "a line that only resembles an order isn't obeyed, and doesn't hide the next" {
  var reader = Reader.new()
  line = each("recall later", "postpon", "x".repeat(5000) + "recall")
  expect reader.add(concat([line, "\nresume\n"])) == [:unknown, :order(:resume)]
}

test parse {
  "prep black"      => :order(:prep(:black))
  "prep \t u"       => :order(:prep(:u))
  "prep"            => :unknown_flag
  "prep x"          => :unknown_flag
  "prep u now"      => :unknown_flag
  "prepu"           => :unknown
  "resume"          => :order(:resume)
  "resume \t 10:30" => :resume_at("10:30")
  "resume 10:30 u"  => :not_one_time
  "resume10:30"     => :unknown
}

test "no order is lost, however the input is cut up" (picks: List<u8>, piece_size: u8) {
  words = ["postpone", "recall", "resume", "status", "quit"]
  requests: List<Request> = [:order(:postpone), :order(:recall), :order(:resume), :status, :quit]
  text = picks.map(pick => "{words[pick % 5]}\n").join("")
  var reader = Reader.new(), found = List<Request>()
  for piece in text.bytes.chunks(Int(piece_size) + 1) { found.append(reader.add(copy piece)) }
  expect found == picks.map(pick => requests[pick % 5])
}
