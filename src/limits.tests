test "a quota's message gives its number" {
  quota = each(devices, seats, papers, countries, statements, holdings, revisions)
  expect quota.message.contains(" {quota.most.with_commas()} ")
}

test "the message of a quota on size gives its megabytes or gigabytes" {
  quota = each(statement_bytes, stock_bytes, history_bytes)
  (unit, bytes) = if quota.most < 1_000_000_000 { ("MB", 1_000_000) } else { ("GB", 1_000_000_000) }
  expect quota.most % bytes == 0 and quota.message.contains(" {quota.most / bytes} {unit}.")
}
