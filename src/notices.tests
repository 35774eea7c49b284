import ./dates { Month }
import ./fixtures { booked, day, ministry, month }
import ./propose { Search }

// The first is unaffected, the second might move, the third must, and the last is during Eid.
fn planned(months: [Month]) -> Plan {
  visits = booked(["02-15 11:00", "02-08 08:00", "02-15 08:00", "03-11 11:00"])
  propose.make_plan(ministry(), months, visits, Search { today: day("01-07"), reach: 0 })
}

test "those who are moved or unplaced get a notice, in both languages" {
  expect document(for_affected(planned([month("02-09", "03-09")]), 0, Offers.new())) == """
    Visitor 3

    تم نقل موعدكم رقم A3 يوم الاثنين 15 فبراير 2027 الساعة 08:00 إلى يوم الاثنين 15 فبراير 2027 الساعة 10:00. نعتذر عن هذا التغيير.

    Your appointment A3 on Monday 15 February 2027 at 08:00 has moved to Monday 15 February 2027 at 10:00. We apologize for the change.

    ----------------------------------------
    Visitor 4

    تعذّر الإبقاء على موعدكم رقم A4 يوم الخميس 11 مارس 2027 الساعة 11:00، ولا يتوفر موعد بديل حاليًا. نرجو التواصل معنا لحجز موعد جديد. نعتذر عن هذا التغيير.

    Your appointment A4 on Thursday 11 March 2027 at 11:00 can't go ahead, and we have no other time for you yet. Please contact us to book one. We apologize for the change.

    ----------------------------------------

    """
}

test "a visitor who was put on standby is told that their time stands" {
  var given = Offers.new()
  given.record(planned([month("02-08", "03-08"), month("02-09", "03-09")]))
  sent = for_affected(planned([month("02-09", "03-09")]), 0, given)
  expect sent.map(notice => notice.appointment.id) == ["A2", "A3", "A4"]
  expect sent[0].english().contains("8 February 2027 at 08:00 stands as booked")
  expect sent[0].arabic().contains("الساعة 08:00 قائم دون تغيير")
}
