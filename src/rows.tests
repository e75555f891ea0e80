import ./fixtures { file_of }

test "ditto marks don't turn two rows into one" {
  file = file_of("""
    2005-01-01,facility,split,F1,A,Rango,D1,1
    2005-01-01,facility,split,F1,B,",D1,2
    2005-01-01,facility,split,F1,C,",D1,7
    """)
  expect parse(file) fails InvalidRow { line: 3, .. }
}
