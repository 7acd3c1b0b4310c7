# The windows that windows.tests and the scripts in test/ try the layout in, in CSS pixels.

# These have the smallest that the page fits, which are 568x260 and 320x568, and both sides of each
# size where style.css changes the layout: 704 wide, 368 and 480 high, and as high as it's wide.
568x260 640x260 704x260 705x260 740x260 800x260 1280x260
568x280 640x280 704x280 705x280 740x280 800x280 1280x280
568x300 640x300 704x300 705x300 740x300 800x300 1280x300
568x368 640x368 704x368 705x368 740x368 800x368 1280x368
568x369 640x369 704x369 705x369 740x369 800x369 1280x369
568x375 640x375 704x375 705x375 740x375 800x375 1280x375
568x480 640x480 704x480 705x480 740x480 800x480 1280x480
568x481 640x481 704x481 705x481 740x481 800x481 1280x481
568x567 640x567 704x567 705x567 740x567 800x567 1280x567
320x568 360x568 412x568 567x568 568x568 640x568 704x568 705x568 740x568 800x568 1280x568
320x625 360x625 412x625 567x625 568x625 640x625 704x625 705x625 740x625 800x625 1280x625
320x705 360x705 412x705 567x705 568x705 640x705 704x705 705x705 740x705 800x705 1280x705
320x900 360x900 412x900 567x900 568x900 640x900 704x900 705x900 740x900 800x900 1280x900
320x1000 360x1000 412x1000 567x1000 568x1000 640x1000 704x1000 705x1000 740x1000 800x1000 1280x1000

# These are scattered among the others.
597x423 874x586 451x749 728x312 1005x475 582x638 859x801 713x527 990x690 567x853 844x416 421x579
698x742 975x305 829x631 406x794 683x357 960x520 537x683 814x846 668x572 945x735 799x461 376x624
653x787 930x350 784x676 361x839 638x402 915x565 492x728 769x291 623x617
