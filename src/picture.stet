// Netpbm's picture formats.

// An assembled picture is a PAM, since that has an alpha channel to mark incomplete rows with, and
// no limit on its height.
pub fn pam_header(width: Size, height: Size) -> Text {
  "P7\nWIDTH {width}\nHEIGHT {height}\nDEPTH 4\nMAXVAL 255\nTUPLTYPE RGB_ALPHA\nENDHDR\n"
}
