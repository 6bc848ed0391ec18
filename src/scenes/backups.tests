// A line's backup, which is the customer's second choice.
import ../clients {
  Job, Wanted, change_product, expect_ok, fancy_milk, join, milk, nut_milk, order_lines, pick,
  refusal, set_preferences, shortfalls, small_milk, tomatoes, verdict,
}
import ../main { database_accepts, database_packs, with_server }

with main

// ## Naming a backup

fn two_milks(backup: Int, substitution: Text? = none) -> Wanted {
  Wanted { product_id: milk, quantity: 2, substitution, backup_product_id: backup }
}

test "a line shows its backup, if it has one, to the customer and the picker" {
  with_server(() => {
    (ann, pat) = (join("ann", "customer"), join("pat", "picker"))
    placed = order_lines(ann, [
      two_milks(backup: small_milk),
      Wanted { product_id: nut_milk, quantity: 1 },
    ])
    path = "/orders/{placed.int_at("id")}"
    for shown in [placed, ann.get(path), pat.get(path), pat.post("{path}/start", "")] {
      expect shown.int_at("lines.0.backup_product_id") == small_milk
      expect not shown.json_at("lines.1").contains("backup_product_id")
    }

    expect pick(pat, path, 1, []).int_at("backup_product_id") == small_milk
  })
}

test "a backup has to be another product, of the same measure" {
  with_server(() => {
    ann = join("ann", "customer")
    expect refusal(order_lines(ann, [two_milks(backup: 99)])) == "400 unknown_product"
    expect refusal(order_lines(ann, [two_milks(backup: milk)])) == "400 repeated_product"
    expect refusal(order_lines(ann, [two_milks(backup: tomatoes)])) == "409 other_measure"
    expect ann.get("/orders").int_at("items.size") == 0
  })
}

test "a backup may be out of stock, and may be another line's product or backup" {
  with_server(() => {
    change_product(small_milk, `{"is_in_stock":false}`)
    placed = order_lines(join("ann", "customer"), [
      two_milks(backup: small_milk),
      Wanted { product_id: nut_milk, quantity: 1, backup_product_id: small_milk },
      Wanted { product_id: fancy_milk, quantity: 1, backup_product_id: milk },
    ])
    expect placed.status() == 201
  })
}

// ## What a backup lets through

test "a backup is packed with no answer whatever the policy, and is billed and traced as a substitute" {
  with_server(() => {
    policy: Text? = each(none, "allow", "refuse")
    job = Job.asking([two_milks(small_milk, policy)])
    line = job.pick(1, [(1, small_milk, 4)])
    expect verdict(line) == "280 not_needed" and line.json_at("picks.0.is_substitute") == "true"
    expect job.pack().text_at("status") == "packed"

    expect_ok(job.collect([1]))
    expect_ok(job.hand_over([1]))
    expect job.bill().int_at("total_cents") == 280
    expect shortfalls(job.trace()) == ["2000 of {milk}: picking, shop, substituted 0"]
  })
}

test "another substitute is still asked about, even beside the backup" {
  with_server(() => {
    job = Job.asking([two_milks(backup: small_milk)])
    expect verdict(job.pick(1, [(1, small_milk, 2), (1, nut_milk, 1)])) == "280 pending"
    expect refusal(job.pack()) == "409 awaiting_approval" and not database_packs()
    expect verdict(job.pick(1, [(1, milk, 1), (1, small_milk, 2)])) == "290 not_needed"
    expect job.pack().text_at("status") == "packed"
  })
}

test "a line that refuses substitutes takes its backup, and nothing else" {
  with_server(() => {
    job = Job.asking([two_milks(small_milk, "refuse")])
    expect refusal(job.pick(1, [(1, nut_milk, 2)])) == "409 substitutes_refused"
    expect refusal(job.pick(1, [(1, small_milk, 2), (1, nut_milk, 1)])) == "409 substitutes_refused"
    expect verdict(job.pick(1, [(1, small_milk, 3)])) == "210 not_needed"

    job.deliver()
    expect job.bill().int_at("total_cents") == 210
  })
}

test "a backup doesn't count on another line" {
  with_server(() => {
    job = Job.asking([two_milks(backup: small_milk), Wanted { product_id: nut_milk, quantity: 1 }])
    expect verdict(job.pick(2, [(1, small_milk, 2)])) == "140 pending"
    expect refusal(job.pack()) == "409 awaiting_approval" and not database_packs()
  })
}

test "the database refuses to pack a refused substitute beside the backup, even if it's approved" {
  with_server(() => {
    job = Job.asking([two_milks(backup: small_milk)])
    expect_ok(job.pick(1, [(1, small_milk, 2), (1, nut_milk, 1)]))
    expect job.answer(1, 1, "approved").status() == 200 and database_packs()
    expect database_accepts("update line set substitution = 'refuse'")
    expect not database_packs()
  })
}

// ## A backup is still a substitute

test "a dearer backup waits for approval or a matched price, whatever the policy" {
  with_server(() => {
    job = Job.asking([two_milks(fancy_milk, each("allow", "ask", "refuse"))])
    expect verdict(job.pick(1, [(1, fancy_milk, 2)], match_price: true)) == "300 not_needed"
    expect database_packs()

    expect verdict(job.pick(1, [(1, fancy_milk, 2)])) == "400 pending"
    expect refusal(job.pack()) == "409 awaiting_approval" and not database_packs()
    expect verdict(job.answer(1, 2, "approved")) == "400 approved"
    expect job.pack().text_at("status") == "packed"
  })
}

test "an excluded backup is neither picked nor packed" {
  with_server(() => {
    job = Job.asking([two_milks(nut_milk, each("ask", "refuse"))])
    expect verdict(job.pick(1, [(1, nut_milk, 2)])) == "280 not_needed"
    set_preferences(job.customer, "ask", `{"ingredients":["tree_nut"]}`)
    expect refusal(job.pack()) == "409 excluded" and not database_packs()
    expect refusal(job.pick(1, [(1, nut_milk, 1)])) == "409 excluded"
    expect order_lines(job.customer, [two_milks(backup: nut_milk)]).status() == 201
  })
}

test "a declined backup isn't packed until it's approved, even if it's picked afresh" {
  with_server(() => {
    job = Job.asking([two_milks(small_milk, each("ask", "refuse"))])
    expect_ok(job.pick(1, [(1, small_milk, 4)]))
    expect verdict(job.answer(1, 1, "declined")) == "280 declined"
    expect refusal(job.pack()) == "409 declined" and not database_packs()

    expect verdict(job.pick(1, [(2, small_milk, 3)])) == "210 pending"
    expect refusal(job.pack()) == "409 awaiting_approval"
    expect job.answer(1, 2, "approved").status() == 200 and job.pack().text_at("status") == "packed"
  })
}

test "a missing backup is refunded, and a redelivery has no backup" {
  with_server(() => {
    job = Job.asking([two_milks(backup: small_milk)])
    expect_ok(job.pick(1, [(1, milk, 1), (1, small_milk, 2)]))
    job.deliver()
    decided = job.ask_again([(milk, 0), (small_milk, 1)])
    expect decided.int_at("refund_cents") == 70 and job.bill().int_at("total_cents") == 220

    again = job.start_redelivery(decided)
    shown = job.customer.get(again.path)
    expect shown.int_at("lines.size") == 1 and not shown.contains("backup_product_id")
    expect shown.int_at("lines.0.product_id") == milk and shown.int_at("lines.0.quantity") == 1
    expect refusal(again.pick(1, [(1, small_milk, 2)])) == "409 substitutes_refused"
  })
}
