import test_tabs { css, open_tab }
import ../helpers { blank_by_hand, check_table, copied_table, open_pasted, paste_table }

with test_tabs

test "a copy has an x in every blank, and never its bounds" {
  tab = open_tab("/")
  check_table(tab, ",A,B,Total\nP,x,2,3\nQ,3,4,7\nTotal,4,6,10")
  blank_by_hand(tab, 1, 1)
  expect copied_table(tab) == "\tA\tB\tTotal\r\nP\tx\t2\t3\r\nQ\t3\tx\t7\r\nTotal\t4\t6\t10\r\n"
}

test "a name that's kept from running as a formula is pasted back as it was" {
  tab = open_pasted("Geo,A,B,Total\n- Manitoba,x,x,12\n=Alberta,x,x,30\nTotal,25,17,42")
  copied = copied_table(tab)
  expect copied.contains("'- Manitoba") and copied.contains("'=Alberta")
  paste_table(tab, copied)
  expect tab.texts(css("#published-table td:first-child span"))
    == ["- Manitoba", "=Alberta", "Total"]
}
