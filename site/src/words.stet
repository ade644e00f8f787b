// How the page names things.
import ./rules/borehole { Log, Speed }
import ./rules/decisions { Link }
import ./rules/meters
import ./rules/soil { Material }
import ./rules/survey { Survey }
import ./rules/vs30 { SiteClass }

// Such as "3.20–5.60 m".
pub fn depths(log: Log, index: Size) -> Text {
  "{meters.show(log.top(index))}–{meters.show(log.base(index))} m"
}

// Such as "Sandy clay, 3.20–5.60 m".
pub fn layer(log: Log, index: Size) -> Text {
  "{log.material(index).soil.label}, {depths(log, index)}"
}

// Such as "Medium dense, light brown".
pub fn qualities(material: Material) -> Text {
  "{material.firmness_word()}, {material.color.label.lower_ascii()}"
}

pub fn vs30_figure(speed: Speed?) -> Text { "{speed else return "Not known"} m/s" }

pub fn site_class(found: SiteClass?) -> Text { found?.label else "Not known" }

// Such as "clay (5.60–16.40 m) to silty clay (12.30–16.80 m)".
pub fn link(survey: Survey, named: Link) -> Text {
  "{in_sentence(survey.left.log, named.left)} to {in_sentence(survey.right.log, named.right)}"
}

fn in_sentence(log: Log, index: Size) -> Text {
  "{log.material(index).soil.label.lower_ascii()} ({depths(log, index)})"
}
