// The icons that several views share.
import icons
import ../rules/findings { Topic }
import ../rules/tree { Sort }

pub fn of_sort(sort: Sort) -> icons.Drawing {
  match sort {
    :priority => icons.list_ordered
    :sequence => icons.chevrons_right
    :test => icons.eye
    :action => icons.zap
    :wait => icons.hourglass
  }
}

pub view SortDisc(sort: Sort) {
  <span class="sort-disc sort-{sort.name}"><icons.Icon name={of_sort(sort)}/></span>
}

pub fn of_topic(topic: Topic) -> icons.Drawing {
  match topic {
    :dithering => icons.arrow_left_right
    :unreachable => icons.lock
    :crowded => icons.layers
    :cut_off => icons.scissors
    :idle => icons.circle_pause
    :untried => icons.circle_dashed
  }
}
