// Rules that are NO LONGER IN FORCE. They're only here because a step that has shipped has to stay
// among the migrations, where a later one drops each of them.
import server/db
import server/db_rules

// Release 4 replaced it with `state_moves_in_order`, which lets a launched outing be returned.
pub const outing_moves_in_order: db.Step = db_rules.on_update(
  "outing_moves_in_order",
  "outing",
  """
    old.state not in ('launched', 'canceled')
    and (new.state <> 'approved' or old.state = 'requested')
    and (new.state not in ('launched', 'withdrawn') or old.state = 'approved')
    """,
)

// Release 4 replaced it with `only_withdrawn_if_unfit_launched_if_fit`, which allows a recall.
pub const withdrawn_if_unfit_launched_if_fit: db.Step = db_rules.on_update(
  "withdrawn_if_unfit_launched_if_fit",
  "outing",
  """
    new.state not in ('withdrawn', 'launched') or (new.state = 'launched') = exists (
      select 1 from boat where boat.id = new.boat_id
      and cardinality(boat.seats) = (
        select count(*) from seat join member on member.id = seat.member_id
        where seat.outing_id = new.id and (
          boat.seats[seat.number] = 'cox' or boat.seats[seat.number] = member.side
          or (member.side = 'either' and boat.seats[seat.number] is not null)))
      and (
        select avg(member.weight_kg) from seat join member on member.id = seat.member_id
        where seat.outing_id = new.id and boat.seats[seat.number] <> 'cox'
      ) between boat.min_average_kg and boat.max_average_kg
      and (
        select held.level from seat
        join member on member.id = seat.member_id
        join qualification held on held.id = member.qualification_id
        where seat.outing_id = new.id and seat.number = boat.steering_seat
      ) >= (
        select needed.level from river
        join river_rule on river_rule.status = river.status
        join qualification needed on needed.id = river_rule.qualification_id))
    """,
)

// Release 5 replaced it with `changed_minutes_are_revised_or_extended`, which allows more time.
pub const changed_minutes_are_revised: db.Step = db_rules.on_update(
  "changed_minutes_are_revised",
  "outing",
  "new.minutes = old.minutes or (new.revision > old.revision and new.state = 'draft')",
)
