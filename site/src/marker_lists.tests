// The lines that generated marker lists are made of.

pub table Titles | cells: Str                               | is_north_first: Bool {
  northing       | "Point,Northing,Easting,Height"          | true
  letters        | "Pt,n,e,z"                               | true
  capitals       | "\u{feff}NAME,NORTH (m),EAST (m),H"      | true
  mixed          | "Point ID,N,easting,Elevation"           | true
  other_name     | "P,N,E,Z,D"                              | true
  no_name        | ",Northing,Easting,Height"               | true
  with_digits    | "Point,Northing OSGB36,Easting OSGB36,Z" | true
  units          | "Point,N (m),E (m),Z (m)"                | true
  close_units    | "P,n(m),e(m),z(m)"                       | true
  square_unit    | "Point,N [m],Easting,Z [m]"              | true
  east_units     | "Station,E (m),N (m),Z (m)"              | false
  alike_units    | "Name,Next (m),Elevation (m),Note"       | false
  easting        | "Point,East,North,Height"                | false
  other_east     | "Station,E,N,Z"                          | false
  with_errors    | "Point,E,N,Z,East error,North error"     | false
  only_alike     | "Name,Next,Elevation,Note"               | false
  north_alone    | "Point,Northing,Elevation,Z"             | false
  east_alone     | "Name,Easting,Y,Z"                       | false
  axes           | "Point,X,Y,Z"                            | false
}

pub type ListLine = titles(Titles) | marker(east: i8, north: i8) | comment | blank
