// These read the sentences back into numbers, and check them against a head count.
import ../country/people { world }
import ../rules/held { Held }
import ../rules/telling { tell }
import ../testing/aims { aim_near_home, night_at }
import ../testing/sentences { expect_true_of, members_of }

test "every sentence is true, wherever the light has fallen" (choices: [(i8, i8); 7]) {
  var night = copy world.moonrise
  for choice in choices {
    night.pass_hour(aim_near_home(night.hour(), choice), world.roads)
    told = tell(night, Held()).summaries
    expect told.size == [6, 4, 3, 1, 3, 4, 6][night.hour() - 1]
    for summary in told {
      expect_true_of(account_of(summary), members_of(name_of(summary.group), night))
    }
  }
}

test "a valley isn't said to hold those who have left it" {
  // At two o'clock Ida is at Coldwater Halt and Martha at High Harle, but they count in Withydale.
  night = night_at(5)
  expect account_of(tell(night, Held()).summaries[0]).contains("is home to seventy-three people")
}
