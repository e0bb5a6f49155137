import keys
import server/scenarios
import ./scenes {
  close_month, is_broken, is_refused, new_company, submit_all, upload_all, with_group,
}

with scenarios
with Keys, keys.KeyChecks = scenes.server_keys()

const with_a: Str = `{"pair_with":"A"}`

test "an accountant pairs their own line by hand, and can undo that" {
  with_group(() => {
    (de, fr) = (new_company("DE"), new_company("FR"))
    upload_all(de, ["1,FR,sale,A,2027-01-15,100"])
    upload_all(fr, ["1,DE,purchase,X,2027-01-15,90"])
    expect de.put("/lines/2/pairing", with_a).status() == 404
    expect fr.put("/lines/2/pairing", with_a).status() == 204
    expect de.delete("/lines/2/pairing").status() == 404
    expect de.get("/months/2027-01/pairs/DE/FR").text_at("gross_unexplained") == "10.00"
    expect fr.delete("/lines/2/pairing").status() == 204
    expect de.get("/months/2027-01/pairs/DE/FR").text_at("gross_unexplained") == "190.00"
    expect is_broken("line_is_never_rewritten", "update line set amount = 0")
  })
}

test "after a close, a carried line can be paired, and a settled one can't" {
  with_group(() => {
    (de, fr) = (new_company("DE"), new_company("FR"))
    upload_all(de, ["1,FR,sale,A,2027-01-15,20", "2,FR,sale,B,2027-01-15,5"])
    upload_all(fr, ["1,DE,purchase,X,2027-01-15,19", "2,DE,purchase,B,2027-01-15,5"])
    submit_all([de, fr])
    expect close_month(de).status() == 204

    expect is_refused(fr.put("/lines/4/pairing", with_a), 409, "month_closed")
    expect fr.put("/lines/3/pairing", with_a).status() == 204
    expect de.get("/months/2027-01/pairs/DE/FR").text_at("gross_unexplained") == "39.00"
    expect de.get("/months/2027-02/pairs/DE/FR").text_at("gross_unexplained") == "1.00"
  })
}
