// What the options say about the mount, and about how strictly its stars are judged.
import ./degrees { Arc }
import ./mount { Mount }
import ./pairing { Band }

// This changes only what's said, and not how the angles are worked out.
pub type MountKind = altazimuth | equatorial

// `mount` is as the user described it, before any tilt zero is fitted.
pub data Setup { mount: Mount, kind: MountKind, band: Band, tolerance: Arc }
