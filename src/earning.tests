// When a sign-off is earned, kept and lost. Calves start at 5%, and every lot weighs 100 kg.
import test_tabs { css }
import server/scenarios { TestClient }
import ./main { play }
import ./people { invited }
import ./progress { Standing, standing_of }
import ./yard { open_yard }

with scenarios

fn times(count: Int, estimate: Int) -> List<Int> { List.filled(count, estimate) }

fn calves(trainee: TestClient) -> Standing { standing_of(trainee, "Calves") }

test "loosening the percentage doesn't sign off someone who has missed their latest ten"
    with test_tabs {
  play(() => {
    (yard, (ann, ann_id)) = (open_yard(), invited("ann"))
    _ = yard.run(ann, "Calves", times(10, 107) + times(10, 130))
    yard.set_margin("Calves", 7)
    tab = ann.open_tab("/trainees/{ann_id}")
    expect tab.count(css(".sign-off")) == 0
    expect tab.is_visible("0 of 10 close. 8 more close in a row will do it.")
  })
}

const one_miss_too_many = times(4, 100) + times(3, 130) + times(4, 100)

test "nor does withdrawing an old miss" {
  play(() => {
    (yard, (ann, _)) = (open_yard(), invited("ann"))
    listed = yard.run(ann, "Calves", one_miss_too_many + times(10, 130))
    yard.withdraw(listed[4])
    expect calves(ann).sign_off is none
  })
}
