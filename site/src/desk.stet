// The core that's being counted.
import ./core { drill }
import ./ice { Ice }
import ./sites { Label }
import ./specks

pub live label = Label { site: :halcyon, number: 1 }
pub live core = drill(@label)
pub live ice = Ice(@core)
pub live readings = @ice.readings()
pub live bubbles = specks.bubbles(@ice)
pub live ash = specks.ash(@ice)
