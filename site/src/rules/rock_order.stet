// What it means for the soil to rest on the rock. Soil is everything that isn't rock.
import ./borehole { Log }
import ./courses { Course }
import ./decisions { Link }
import ./survey { Survey }

// The log has no soil under rock.
pub spec fn has_rock_lowest(log: Log) -> Bool {
  every lower in 0..log.size() {
    every upper in 0..lower {
      if log.material(upper).soil.is_rock() { log.material(lower).soil.is_rock() }
    }
  }
}

// The link joins rock to rock, or soil to soil.
pub spec fn joins_like_ground(survey: Survey, link: Link) -> Bool {
  survey.left.log.material(link.left).soil.is_rock()
    == survey.right.log.material(link.right).soil.is_rock()
}

// Neither the logs nor the links give a reason to show soil under rock.
pub spec fn is_expected_lowest(survey: Survey, links: [Link]) -> Bool {
  has_rock_lowest(survey.left.log)
    and has_rock_lowest(survey.right.log)
    and every link in links { joins_like_ground(survey, link) }
}

// A connected bed counts as what it is in the left hole.
pub spec fn is_rock(survey: Survey, course: Course) -> Bool {
  match course {
    :connects(link) => survey.left.log.material(link.left).soil.is_rock()
    :tapers(side, layer) => survey.hole(side).log.material(layer).soil.is_rock()
  }
}

// No bed of soil comes after a bed of rock.
pub spec fn lies_lowest(survey: Survey, courses: [Course]) -> Bool {
  every lower in 0..courses.size {
    every upper in 0..lower {
      if is_rock(survey, courses[upper]) { is_rock(survey, courses[lower]) }
    }
  }
}
