import ./dates { Month }
import ./fixtures { booked, day, marked_dates, ministry, month, slot }
import ./history { History }
import ./propose { Search }
import ./told { Kind, News }

// The first is unaffected, the second might move, the third must, and the last is during Eid.
fn planned(months: [Month]) -> Plan {
  visits = booked(["02-15 11:00", "02-08 08:00", "02-15 08:00", "03-11 11:00"])
  propose.make_plan(ministry(), months, visits, Search { today: day("01-07"), reach: 0 })
}

test "those who are moved or unplaced get a notice, in both languages" {
  expect document(for_affected(planned([month("02-09", "03-09")]), 0, Offers.new())) == """
    Visitor 3

    تم نقل موعدكم رقم A3 يوم الاثنين 15 فبراير 2027 الساعة 08:00 إلى يوم الاثنين 15 فبراير 2027 الساعة 10:00. نعتذر عن هذا التغيير.

    Your appointment A3 on Monday 15 February 2027 at 08:00 has moved to Monday 15 February 2027 at 10:00. We apologize for the change.

    ----------------------------------------
    Visitor 4

    تعذّر الإبقاء على موعدكم رقم A4 يوم الخميس 11 مارس 2027 الساعة 11:00، ولا يتوفر موعد بديل حاليًا. نرجو التواصل معنا لحجز موعد جديد. نعتذر عن هذا التغيير.

    Your appointment A4 on Thursday 11 March 2027 at 11:00 can't go ahead, and we have no other time for you yet. Please contact us to book one. We apologize for the change.

    ----------------------------------------

    """
}

test "a visitor who was put on standby is told that their time stands" {
  var history = History.new()
  history.record(planned([month("02-08", "03-08"), month("02-09", "03-09")]), marked_dates())
  sent = for_affected(planned([month("02-09", "03-09")]), 0, history.offers)
  expect sent.map(notice => notice.appointment.id) == ["A2", "A3", "A4"]
  expect sent[0].english().contains("8 February 2027 at 08:00 stands as booked")
  expect sent[0].arabic().contains("الساعة 08:00 قائم دون تغيير")
}

fn news(kind: Kind, time: Str? = none) -> News { News { kind, time: time.map(text => slot(text)) } }

fn update_of(now: News, last: News? = none) -> Update {
  Update { appointment: booked(["03-09 11:00"])[0], news: now, last }
}

test "a round warns those who might move, with any standby time" {
  updates = [update_of(news(:might_move, "03-15 11:00")), update_of(news(:might_move))]
  expect round_document(Round { number: 1, day: day("01-07"), updates }) == """
    Visitor 1

    قد يُنقل موعدكم رقم A1 يوم الثلاثاء 9 مارس 2027 الساعة 11:00. يتوقف ذلك على إعلان بداية شهر رمضان ونهايته، وسنراسلكم مرة أخرى. الموعد الاحتياطي هو يوم الاثنين 15 مارس 2027 الساعة 11:00.

    Your appointment A1 on Tuesday 9 March 2027 at 11:00 might move. That depends on the announcement of Ramadan's dates, and we'll write again. Your standby time is Monday 15 March 2027 at 11:00.

    ----------------------------------------
    Visitor 1

    قد يُنقل موعدكم رقم A1 يوم الثلاثاء 9 مارس 2027 الساعة 11:00. يتوقف ذلك على إعلان بداية شهر رمضان ونهايته، وسنراسلكم مرة أخرى. لا يتوفر موعد احتياطي حاليًا.

    Your appointment A1 on Tuesday 9 March 2027 at 11:00 might move. That depends on the announcement of Ramadan's dates, and we'll write again. We have no standby time for you yet.

    ----------------------------------------

    """
}

test "a later notice replaces the earlier one, and names the time that it withdraws" {
  now = each(news(:stands), news(:unplaced), news(:might_move), news(:moved, "03-16 11:00"))
  later = update_of(now, news(:might_move, "03-15 11:00"))
  expect english_update(later, day("01-07")).ends_with(
    ". This notice replaces our earlier one. "
      + "The time that we gave you, Monday 15 March 2027 at 11:00, is withdrawn."
  )
  expect arabic_update(later, day("01-07")).ends_with(
    ". يحل هذا الإشعار محل إشعارنا السابق. "
      + "وقد أُلغي الوقت الذي أبلغناكم به، وهو يوم الاثنين 15 مارس 2027 الساعة 11:00."
  )
}

test "a later notice withdraws nothing if the time is the same, or there was none" {
  last = each(news(:might_move, "03-15 11:00"), news(:unplaced), news(:stands))
  later = update_of(news(:moved, "03-15 11:00"), last)
  expect english_update(later, day("01-07")).ends_with("This notice replaces our earlier one.")
  expect arabic_update(later, day("01-07")).ends_with("يحل هذا الإشعار محل إشعارنا السابق.")
}

test "a notice for a time before today asks them to contact us if they missed it" {
  now = each(news(:moved, "03-09 13:00"), news(:might_move, "03-09 13:00"), news(:stands))
  (today, is_late) = each(("03-09", false), ("03-10", true))
  expect english_update(update_of(now), day(today)).contains("If you missed it") == is_late
  expect arabic_update(update_of(now), day(today)).contains("إذا فاتكم") == is_late
}
