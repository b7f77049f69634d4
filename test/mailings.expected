site        standing    strings  examined  duplicates        bytes        saved
footer      productive  500,000   497,012     492,086  425,354,767  412,489,013
subject     productive  500,000   496,962     491,567   47,651,784   46,122,516
greeting    productive  500,000   496,955     434,559   16,750,536   13,928,078
order line  sampled     500,000    15,836           0   34,574,648            0
link        sampled     500,000    15,836           0   34,186,248            0
472,539,607 bytes saved, 85,978,376 in use
971,124,967 units of work, checksum 16633238323571143396

site        standing    strings   examined  duplicates        bytes        saved
footer      productive  500,000  1,004,344     994,358  425,061,689  412,076,056
subject     productive  500,000  1,004,110     993,220   47,618,657   46,097,062
greeting    productive  500,000  1,004,126     877,857   16,761,917   13,930,785
order line  sampled     500,000     31,759           0   34,688,191            0
link        sampled     500,000     31,668           0   34,296,696            0
472,103,903 bytes saved, 86,323,247 in use
1,961,370,623 units of work, checksum 8763423802944824178

