// The command line. The comments on Options are the text of --help.
import cli
import ./camera { Radius }
import ./cell { Angle, Length }
import ./centring { Centring }
import ./rings { Tolerance }

pub const default_tolerance = 0.1

// Lists a unit cell's powder reflections, and draws its Debye-Scherrer film.
pub data Options {
  lengths: (Length, Length, Length),  // the cell's edges, in ångströms
  angles: (Angle, Angle, Angle),      // the cell's angles, in degrees
  centring: Centring,                 // P, A, B, C, I, F, or R on hexagonal axes
  ka1: Length,                        // the Kα1 wavelength, in ångströms
  ka2: Length,                        // the Kα2 wavelength, in ångströms
  kb: Length?,                        // the Kβ wavelength, in ångströms, for readings marked b
  radius: Radius,                     // the camera's radius, in millimetres
  out: cli.File,                      // where to save the film, as a PPM picture
  measured: cli.File?,                // arcs measured on a real film, to compare with the cell
  tolerance: Tolerance?,              // how far a reading may miss a ring, in mm (default 0.1)
}
  where ka1 <= ka2, "--ka2 can't be shorter than --ka1",
    kb is not some(length) or length < ka1, "--kb has to be shorter than --ka1",
    kb is none or measured is not none, "--kb needs --measured",
    tolerance is none or measured is not none, "--tolerance needs --measured"

pub Options is cli.Cli {
  lengths as "--lengths A B C",
  angles as "--angles ALPHA BETA GAMMA",
  centring as "--centring LETTER",
  ka1 as "--ka1 LENGTH",
  ka2 as "--ka2 LENGTH",
  kb as "--kb LENGTH",
  radius as "--radius MM",
  out as "-o --out FILE",
  measured as "--measured FILE",
  tolerance as "--tolerance MM"
}
