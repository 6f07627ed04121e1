1
00:00:01,000 --> 00:00:03,200
Good morning, everyone.

2
00:00:03,900 --> 00:00:06,400
Today we look at the
tides, and at why there are two a day.

3
00:00:06,900 --> 00:00:08,300
So, um, you know, most people will

4
00:00:08,200 --> 00:00:10,400
tell you that it's the moon.

5
00:00:11,000 --> 00:00:19,000
They're right, but that only explains one of them. The moon pulls on the water that's nearest to it, and the sea bulges on that side.

6
00:00:19,000 --> 00:00:20,600
So why is there a bulge on the far side?

7
00:00:20,600 --> 00:00:22,800
Take a minute to think.

8
00:00:25,000 --> 00:00:27,500
Yes, you at the back?
