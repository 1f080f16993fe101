// Why the nodes' bounds allow the links of a crowd (see bounds.stet).
part of crowds
