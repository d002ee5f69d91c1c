// The core that's being counted.
import ./core { drill }
import ./ice { Ice }
import ./sites { Label }

pub live label = Label { site: :halcyon, number: 1 }
pub live core = drill(@label)
pub live ice = Ice(@core)
