# A crate with a few mistakes in its layout.
sheet 1024
# The lid and the side are only three units apart.
triangle 1:0,0 2:258,0 3:0,256
triangle 2:258,0 4:258,256 3:0,256

# The side
triangle 2:261,0 5:512,0 4:261,256
triangle 5:512,0 6:512,256 4:261,256

# The base is bent back over itself.
triangle 7:0,512 8:256,512 9:0,768
triangle 8:256,512 10:64,576 9:0,768

# The handle runs off the sheet.
triangle 11:960,0 12:1088,0 13:960,64

# Two rivets share their paint.
triangle 14:640,640 15:672,640 16:640,672 stacked
triangle 17:640,640 18:672,640 19:640,672 stacked
