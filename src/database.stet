// The tables, and the rules that the database itself enforces.
import server/db
import server/db_rules
import server/idempotency_sql

pub type Migrations {}

// At startup the server runs any of these that it hasn't run before. To change a table, add a step
// at the end, and never edit one that has run.
pub Migrations is db.Schema {
  steps = [
    db.app_id("92c2c93c08c09764"),
    idempotency_sql.create_table,
    db.step(
      "create_account",
      """
        create table account (
          id bigserial primary key,
          name text not null,
          role text not null,
          token_hash bytea unique);
        insert into account (name, role) values ('admin', 'admin')
        """,
    ),
    db.step(
      "create_product",
      """
        create table product (
          id bigserial primary key,
          name text not null,
          brand text,
          measure text not null,
          size bigint not null check (size > 0),
          is_weighed boolean not null,
          price_cents bigint not null check (price_cents >= 0),
          contains text[] not null,
          is_in_stock boolean not null)
        """,
    ),
    db.step(
      "add_preferences",
      """
        alter table account
          add substitution text not null default 'ask',
          add excluded_ingredients text[] not null default '\{}',
          add excluded_brands text[] not null default '\{}',
          add excluded_product_ids bigint[] not null default '\{}'
        """,
    ),
    db.step(
      "create_orders",
      """
        create table orders (
          id bigserial primary key,
          customer_id bigint not null references account,
          status text not null default 'placed',
          picker_id bigint references account,
          rider_id bigint references account,
          placed_at timestamptz not null default now());
        create index on orders (customer_id, id);
        create index on orders (picker_id, id);
        create index on orders (rider_id, id);
        create index on orders (status, id);
        create table line (
          order_id bigint not null references orders,
          number bigint not null,
          product_id bigint not null references product,
          measure text not null,
          quantity bigint not null check (quantity > 0),
          amount bigint not null check (amount > 0),
          billable_amount bigint not null check (billable_amount >= amount),
          rate_cents bigint not null check (rate_cents >= 0),
          rate_amount bigint not null check (rate_amount > 0),
          substitution text not null,
          primary key (order_id, number))
        """,
    ),
    db.step(
      "create_pick",
      """
        create table pick (
          order_id bigint not null,
          line bigint not null,
          number bigint not null,
          bag bigint not null,
          product_id bigint not null references product,
          quantity bigint not null check (quantity > 0),
          amount bigint not null check (amount > 0),
          charge_cents bigint not null check (charge_cents >= 0),
          primary key (order_id, line, number),
          foreign key (order_id, line) references line)
        """,
    ),
    db.step(
      "add_answers",
      """
        alter table line add revision bigint not null default 0, add answer text
        """,
    ),
    db.step(
      "create_bag",
      """
        create table bag (
          order_id bigint not null references orders,
          number bigint not null,
          primary key (order_id, number))
        """,
    ),
    db_rules.always(
      "dearer_substitute_is_approved",
      "line",
      """
        answer is not distinct from 'approved'
        or exists (select 1 from orders where id = line.order_id and status in ('placed', 'picking'))
        or not exists (
          select 1 from pick
          where order_id = line.order_id and pick.line = line.number and product_id <> line.product_id)
        or rate_cents::numeric * amount >= rate_amount * (
          select sum(charge_cents) from pick where order_id = line.order_id and pick.line = line.number)
        """,
    ),
    db.step(
      "add_seals",
      """
        alter table bag
          add collected text,
          add delivered text,
          add constraint delivered_after_collected check (delivered is null or collected is not null)
        """,
    ),
    db.step(
      "create_loss",
      """
        create table loss (
          order_id bigint not null,
          line bigint not null,
          pick bigint not null,
          units_before bigint not null check (units_before >= 0),
          units bigint not null check (units > 0),
          cents bigint not null check (cents >= 0),
          step text not null,
          primary key (order_id, line, pick, units_before),
          foreign key (order_id, line, pick) references pick)
        """,
    ),
    db_rules.always(
      "no_more_made_good_than_picked",
      "pick",
      """
        (select coalesce(sum(units), 0) <= pick.quantity and coalesce(sum(cents), 0) <= pick.charge_cents
          from loss where order_id = pick.order_id and line = pick.line and loss.pick = pick.number)
        """,
    ),
    db_rules.always(
      "sealed_bag_clears_rider",
      "loss",
      """
        step <> 'transit' or not exists (
          select 1 from pick join bag on bag.order_id = pick.order_id and bag.number = pick.bag
          where pick.order_id = loss.order_id and pick.line = loss.line and pick.number = loss.pick
            and bag.delivered = 'sealed')
        """,
    ),
    db.step(
      "add_certainty",
      """
        alter table loss add is_certain boolean not null default true
        """,
    ),
    db.step(
      "create_complaint",
      """
        create table complaint (
          order_id bigint not null references orders,
          number bigint not null,
          filed_by bigint not null references account,
          filed_at timestamptz not null default now(),
          items jsonb not null,
          primary key (order_id, number));
        alter table loss
          add complaint bigint,
          add foreign key (order_id, complaint) references complaint
        """,
    ),
    db.step(
      "add_redeliveries",
      """
        alter table orders add redelivery_of bigint references orders;
        alter table loss add redelivery_id bigint references orders;
        alter table complaint add wants text not null default 'refund'
        """,
    ),
    // A line that's short is compared with the price of as much as was picked. The rule that this
    // replaces compared it with the whole line.
    db_rules.always(
      "packed_substitute_is_agreed",
      "line",
      """
        exists (select 1 from orders where id = line.order_id and status in ('placed', 'picking'))
        or not exists (
          select 1 from pick
          where order_id = line.order_id and pick.line = line.number and product_id <> line.product_id)
        or (substitution <> 'refuse' and answer is not distinct from 'approved')
        or (substitution = 'allow' and answer is null and (
          select sum(charge_cents) * line.rate_amount <= line.rate_cents * least(sum(pick.amount), line.amount)
          from pick where order_id = line.order_id and pick.line = line.number))
        """,
    ).ignorable(),
    db_rules.drop("dearer_substitute_is_approved").ignorable(),
    // This is only checked as picking ends. The server alone checks again at collection.
    // It has a message for a program that packs without locking the products.
    //
    // SQL can't work out brands.key, and mustn't refuse what that allows. So it only simplifies a
    // brand that comes to a-z and 0-9 without Western European accents and common punctuation.
    db_rules.on_update(
      "substitute_is_not_excluded",
      "orders",
      """
        old.status not in ('placed', 'picking') or new.status in ('placed', 'picking')
        or not exists (
          select 1 from account, product
          where account.id = new.customer_id
            and product.id in (
              select pick.product_id
              from line join pick on pick.order_id = line.order_id and pick.line = line.number
              where line.order_id = new.id and pick.product_id <> line.product_id)
            and (product.id = any(account.excluded_product_ids)
              or product.contains && account.excluded_ingredients))
        and not exists (
          select 1 from (
            select unnest(account.excluded_brands) as brand, true as is_excluded
            from account where account.id = new.customer_id
            union
            select product.brand, false from product
            where product.id in (
              select pick.product_id
              from line join pick on pick.order_id = line.order_id and pick.line = line.number
              where line.order_id = new.id and pick.product_id <> line.product_id)) named
          group by coalesce(
            substring(
              regexp_replace(
                translate(lower(named.brand collate "C"),
                  'ÀÁÂÃÄÅÇÈÉÊËÌÍÎÏÑÒÓÔÕÖØÙÚÛÜÝŸàáâãäåçèéêëìíîïñòóôõöøùúûüýÿ',
                  'aaaaaaceeeeiiiinoooooouuuuyyaaaaaaceeeeiiiinoooooouuuuyy'),
                '[ -/:-@[-`\{-~\\u00a0\\u00a9\\u00ae\\u0300-\\u0344\\u2000-\\u206f\\u2122]', '', 'g')
              from '^[a-z0-9]+$'),
            named.brand)
          having bool_or(named.is_excluded) and not bool_and(named.is_excluded))
        """,
      message: "The customer has excluded one of this order's substitutes.",
    ).ignorable(),
    // So nothing gets around that rule by coming after it.
    db_rules.on_insert(
      "pick_is_added_while_picking",
      "pick",
      "exists (select 1 from orders where id = new.order_id and status = 'picking')",
    ).ignorable(),
    db_rules.on_update("pick_is_never_edited", "pick", "false").ignorable(),
    db.step(
      "add_declined_ids",
      """
        alter table line add declined_ids bigint[] not null default '\{}'
        """,
    ).ignorable(),
    // Earlier picks are left with none, since their refunds so far were shares of all their weight.
    // It isn't ignorable, as an older build would count the rest of a pick's refund in that way.
    db.step(
      "add_excess",
      """
        alter table pick add excess bigint not null default 0
        """,
    ),
    // It isn't ignorable, as an older build would take the faulty units in `received` for good
    // ones. Every earlier loss is missing, so the table needn't stay locked to check them.
    db.step(
      "add_reasons",
      """
        alter table loss
          add reason text not null default 'missing',
          add constraint spoiled_or_wrong_clears_rider
            check (step <> 'transit' or reason in ('missing', 'damaged')) not valid
        """,
    ),
    db.step(
      "add_positions",
      """
        alter table loss add position bigint not null default 0
        """,
    ).ignorable(),
    // It isn't ignorable, as an older build would hide the backups that customers had named.
    db.step(
      "add_backups",
      """
        alter table line add backup_product_id bigint references product
        """,
    ),
    // This adds to the rule that it replaces that a line's backup is allowed, whatever the policy.
    db_rules.always(
      "packed_substitute_or_backup_is_agreed",
      "line",
      """
        exists (select 1 from orders where id = line.order_id and status in ('placed', 'picking'))
        or not exists (
          select 1 from pick
          where order_id = line.order_id and pick.line = line.number and product_id <> line.product_id)
        or ((substitution = 'allow'
            or (substitution = 'ask' and answer is not distinct from 'approved')
            or not exists (
              select 1 from pick
              where order_id = line.order_id and pick.line = line.number and product_id <> line.product_id
                and product_id is distinct from line.backup_product_id))
          and (answer is not distinct from 'approved'
            or (answer is null and (
              select sum(charge_cents) * line.rate_amount <= line.rate_cents * least(sum(pick.amount), line.amount)
              from pick where order_id = line.order_id and pick.line = line.number))))
        """,
    ).ignorable(),
    db_rules.drop("packed_substitute_is_agreed").ignorable(),
  ]
}
