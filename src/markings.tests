test "a code has one spelling" {
  expect is_code(each("PGOV", "NEW DELHI", "N'DJAMENA", "REL TO USA, GBR", "A".repeat(40)))
  expect not is_code(each("", "noforn", " NOFORN", "NOFORN ", "NEW  DELHI", "A|B", "NОFORN"))
  expect not is_code("A".repeat(41))
}

test "a reader needs the level and every caveat" {
  cable = Markings { classification: :secret, caveats: ["NOFORN", "EXDIS"] }
  expect Clearance { level: :secret, caveats: ["EXDIS", "NODIS", "NOFORN"] }.allows(cable)
  expect not Clearance { level: :top_secret, caveats: ["NOFORN"] }.allows(cable)
  expect not Clearance { level: :confidential, caveats: ["NOFORN", "EXDIS"] }.allows(cable)
}
