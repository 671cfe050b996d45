case,date,type,judge,follows,earlier_judge,recused
26-1,2026-01-01,corruption,J6,,,
26-2,2026-01-01,corruption,J4,,,
26-3,2026-01-02,corruption,J6,26-1,,
26-4,2026-01-02,corruption,J6,26-1,,
26-5,2026-01-03,appeal,J2,,,J4
26-6,2026-01-04,habeas-corpus,J1,,,
26-7,2026-01-04,habeas-corpus,J4,,,
26-8,2026-01-05,appeal,J1,,,
26-9,2026-01-05,appeal,J2,25-9,J2,
26-10,2026-01-06,appeal,J6,,,
26-11,2026-01-07,appeal,J2,,,
26-12,2026-01-07,appeal,J6,,,
26-13,2026-01-08,appeal,J2,,,
26-14,2026-01-08,corruption,J6,26-3,,
26-15,2026-01-09,habeas-corpus,J2,,,
26-16,2026-01-10,appeal,J4,,,
26-17,2026-01-10,appeal,J2,,,
26-18,2026-01-11,habeas-corpus,J2,,,
26-19,2026-01-11,habeas-corpus,J5,,,
26-20,2026-01-12,appeal,J5,,,
26-21,2026-01-13,appeal,J6,26-12,,
26-22,2026-01-13,appeal,J4,,,
26-23,2026-01-14,corruption,J4,,,
26-24,2026-01-14,appeal,J2,,,
26-25,2026-01-15,habeas-corpus,J2,,,
26-26,2026-01-16,habeas-corpus,J5,,,
26-27,2026-01-16,corruption,J5,,,
26-28,2026-01-17,habeas-corpus,J1,25-28,J1,
26-29,2026-01-18,corruption,J5,,,
26-30,2026-01-18,habeas-corpus,J1,,,
26-31,2026-01-19,appeal,J5,,,
26-32,2026-01-19,appeal,J4,,,
26-33,2026-01-20,corruption,J4,,,
26-34,2026-01-21,appeal,J2,,,
26-35,2026-01-21,corruption,J2,,,
26-36,2026-01-22,appeal,J5,,,
26-37,2026-01-22,habeas-corpus,J4,,,
26-38,2026-01-23,appeal,J4,,,
26-39,2026-01-24,habeas-corpus,J6,,,
26-40,2026-01-24,corruption,J4,,,
26-41,2026-01-25,appeal,J6,26-10,,
26-42,2026-01-25,habeas-corpus,J2,,,
26-43,2026-01-26,corruption,J4,,,
26-44,2026-01-27,habeas-corpus,J5,,,
26-45,2026-01-27,habeas-corpus,J2,,,
26-46,2026-01-28,habeas-corpus,J5,,,
26-47,2026-01-28,corruption,J5,,,
26-48,2026-01-29,habeas-corpus,J4,,,
26-49,2026-01-30,habeas-corpus,J5,,,
26-50,2026-01-30,corruption,J4,,,
26-51,2026-01-31,habeas-corpus,J1,,,
26-52,2026-02-01,habeas-corpus,J5,,,
26-53,2026-02-01,habeas-corpus,J2,,,
26-54,2026-02-02,corruption,J6,,,
26-55,2026-02-02,habeas-corpus,J2,,,
26-56,2026-02-03,appeal,J4,,,
26-57,2026-02-04,habeas-corpus,J6,,,
26-58,2026-02-04,corruption,J5,,,
26-59,2026-02-05,habeas-corpus,J2,,,
26-60,2026-02-05,habeas-corpus,J6,,,
26-61,2026-02-06,corruption,J4,,,
26-62,2026-02-07,habeas-corpus,J5,,,
26-63,2026-02-07,appeal,J6,,,
26-64,2026-02-08,habeas-corpus,J5,,,
26-65,2026-02-08,corruption,J2,,,
26-66,2026-02-09,corruption,J5,,,
26-67,2026-02-10,habeas-corpus,J6,,,
26-68,2026-02-10,corruption,J4,,,
26-69,2026-02-11,appeal,J2,,,
26-70,2026-02-11,corruption,J3,,,
26-71,2026-02-12,appeal,J1,,,J2 J6
26-72,2026-02-13,appeal,J2,,,
26-73,2026-02-13,appeal,J6,,,
26-74,2026-02-14,habeas-corpus,J1,,,
26-75,2026-02-15,habeas-corpus,J5,26-48,,J3 J4
26-76,2026-02-15,appeal,J1,,,
26-77,2026-02-16,appeal,J5,,,
26-78,2026-02-16,habeas-corpus,J5,,,
26-79,2026-02-17,corruption,J4,,,
26-80,2026-02-18,appeal,J2,,,
26-81,2026-02-18,corruption,J5,,,
26-82,2026-02-19,appeal,J2,,,
26-83,2026-02-19,appeal,J6,,,
26-84,2026-02-20,habeas-corpus,J1,,,
26-85,2026-02-21,corruption,J4,26-79,,
26-86,2026-02-21,habeas-corpus,J1,,,
26-87,2026-02-22,habeas-corpus,J6,,,
26-88,2026-02-22,habeas-corpus,J5,,,
26-89,2026-02-23,habeas-corpus,J5,,,
26-90,2026-02-24,appeal,J2,,,
26-91,2026-02-24,habeas-corpus,J6,,,
26-92,2026-02-25,habeas-corpus,J3,,,
26-93,2026-02-25,corruption,J4,26-85,,
26-94,2026-02-26,habeas-corpus,J5,,,J4
26-95,2026-02-27,appeal,J6,,,
26-96,2026-02-27,appeal,J6,,,
26-97,2026-02-28,appeal,J1,,,
26-98,2026-03-01,corruption,J4,,,
26-99,2026-03-01,corruption,J4,,,
26-100,2026-03-02,corruption,J4,,,
26-101,2026-03-02,appeal,J5,,,
26-102,2026-03-03,corruption,J6,,,
26-103,2026-03-04,corruption,J5,,,
26-104,2026-03-04,habeas-corpus,J1,,,
26-105,2026-03-05,habeas-corpus,J5,26-59,,
26-106,2026-03-05,appeal,J5,,,
26-107,2026-03-06,appeal,J6,,,
26-108,2026-03-07,corruption,J5,,,
26-109,2026-03-07,corruption,J4,,,
26-110,2026-03-08,habeas-corpus,J1,,,
26-111,2026-03-08,corruption,J5,,,
26-112,2026-03-09,appeal,J6,,,J5 J3
26-113,2026-03-10,corruption,J3,,,
26-114,2026-03-10,appeal,J3,,,
26-115,2026-03-11,habeas-corpus,J3,,,
26-116,2026-03-11,habeas-corpus,J6,,,
26-117,2026-03-12,appeal,J1,,,
26-118,2026-03-13,appeal,J1,,,
26-119,2026-03-13,appeal,J5,,,
26-120,2026-03-14,appeal,J6,,,
26-121,2026-03-15,corruption,J4,26-79,,
26-122,2026-03-15,appeal,J3,,,
26-123,2026-03-16,habeas-corpus,J6,,,
26-124,2026-03-16,appeal,J5,,,
26-125,2026-03-17,appeal,J3,26-72,,
26-126,2026-03-18,habeas-corpus,J6,,,
26-127,2026-03-18,corruption,J4,,,
26-128,2026-03-19,appeal,J6,26-41,,
26-129,2026-03-19,habeas-corpus,J6,,,
26-130,2026-03-20,habeas-corpus,J3,,,
26-131,2026-03-21,habeas-corpus,J3,,,
26-132,2026-03-21,corruption,J4,,,
26-133,2026-03-22,corruption,J3,,,
26-134,2026-03-22,corruption,J6,,,
26-135,2026-03-23,habeas-corpus,J1,,,
26-136,2026-03-24,appeal,J5,,,
26-137,2026-03-24,habeas-corpus,J3,,,
26-138,2026-03-25,corruption,J4,,,
26-139,2026-03-25,appeal,J1,26-117,,
26-140,2026-03-26,habeas-corpus,J5,,,
26-141,2026-03-27,corruption,J6,26-14,,
26-142,2026-03-27,habeas-corpus,J5,,,
26-143,2026-03-28,appeal,J4,25-143,J4,
26-144,2026-03-28,appeal,J3,,,
26-145,2026-03-29,appeal,J6,,,
26-146,2026-03-30,corruption,J3,,,
26-147,2026-03-30,appeal,J6,,,
26-148,2026-03-31,habeas-corpus,J1,,,
26-149,2026-04-01,habeas-corpus,J1,,,
26-150,2026-04-01,corruption,J4,,,
26-151,2026-04-02,habeas-corpus,J5,26-52,,
26-152,2026-04-02,habeas-corpus,J5,,,
26-153,2026-04-03,habeas-corpus,J1,26-110,,
26-154,2026-04-04,appeal,J6,26-41,,
26-155,2026-04-04,habeas-corpus,J5,,,
26-156,2026-04-05,corruption,J4,,,
26-157,2026-04-05,appeal,J1,,,
26-158,2026-04-06,appeal,J6,,,J3 J1
26-159,2026-04-07,corruption,J4,26-40,,
26-160,2026-04-07,corruption,J6,,,
26-161,2026-04-08,appeal,J1,,,
26-162,2026-04-08,appeal,J5,,,
26-163,2026-04-09,habeas-corpus,J5,26-94,,
26-164,2026-04-10,appeal,J3,,,
26-165,2026-04-10,corruption,J3,,,
26-166,2026-04-11,appeal,J5,,,
26-167,2026-04-11,appeal,J5,,,
26-168,2026-04-12,appeal,J5,26-106,,
26-169,2026-04-13,appeal,J3,,,
26-170,2026-04-13,corruption,J5,,,
26-171,2026-04-14,corruption,J4,25-171,J4,
26-172,2026-04-15,appeal,J5,26-13,,
26-173,2026-04-15,appeal,J4,25-173,J4,
26-174,2026-04-16,appeal,J1,,,
26-175,2026-04-16,appeal,J6,,,
26-176,2026-04-17,habeas-corpus,J6,,,
26-177,2026-04-18,habeas-corpus,J6,,,
26-178,2026-04-18,appeal,J3,,,
26-179,2026-04-19,appeal,J6,,,
26-180,2026-04-19,habeas-corpus,J5,,,
26-181,2026-04-20,habeas-corpus,J5,,,
26-182,2026-04-21,appeal,J3,,,
26-183,2026-04-21,habeas-corpus,J1,,,
26-184,2026-04-22,corruption,J4,26-23,,
26-185,2026-04-22,habeas-corpus,J6,,,
26-186,2026-04-23,appeal,J5,,,
26-187,2026-04-24,habeas-corpus,J1,26-148,,
26-188,2026-04-24,appeal,J1,26-13,,
26-189,2026-04-25,habeas-corpus,J4,,,
26-190,2026-04-25,appeal,J1,,,
26-191,2026-04-26,appeal,J6,26-34,,
26-192,2026-04-27,appeal,J5,26-5,,
26-193,2026-04-27,corruption,J3,,,
26-194,2026-04-28,habeas-corpus,J3,,,
26-195,2026-04-29,habeas-corpus,J3,,,
26-196,2026-04-29,corruption,J3,,,J1
26-197,2026-04-30,habeas-corpus,J3,26-92,,
26-198,2026-04-30,habeas-corpus,J6,,,
26-199,2026-05-01,appeal,J5,,,
26-200,2026-05-02,appeal,J5,,,J6
26-201,2026-05-02,appeal,J3,,,
26-202,2026-05-03,corruption,J5,,,
26-203,2026-05-03,habeas-corpus,J1,,,
26-204,2026-05-04,habeas-corpus,J4,,,
26-205,2026-05-05,corruption,J3,,,
26-206,2026-05-05,corruption,J3,,,
26-207,2026-05-06,habeas-corpus,J4,,,
26-208,2026-05-06,habeas-corpus,J6,,,
26-209,2026-05-07,appeal,J5,26-124,,
26-210,2026-05-08,habeas-corpus,J3,,,
26-211,2026-05-08,habeas-corpus,J6,,,
26-212,2026-05-09,corruption,J4,,,
26-213,2026-05-09,appeal,J4,,,
26-214,2026-05-10,corruption,J5,,,
26-215,2026-05-11,corruption,J3,,,
26-216,2026-05-11,appeal,J2,,,
26-217,2026-05-12,corruption,J3,26-193,,
26-218,2026-05-13,appeal,J1,,,
26-219,2026-05-13,habeas-corpus,J1,,,
26-220,2026-05-14,habeas-corpus,J6,26-177,,J4
26-221,2026-05-14,appeal,J6,,,J5 J4
26-222,2026-05-15,corruption,J6,,,
26-223,2026-05-16,habeas-corpus,J3,,,
26-224,2026-05-16,corruption,J4,,,
26-225,2026-05-17,appeal,J6,26-107,,
26-226,2026-05-17,habeas-corpus,J6,26-53,,
26-227,2026-05-18,appeal,J1,26-157,,
26-228,2026-05-19,corruption,J4,,,
26-229,2026-05-19,appeal,J5,,,
26-230,2026-05-20,appeal,J5,26-77,,
26-231,2026-05-20,corruption,J6,,,
26-232,2026-05-21,corruption,J4,,,
26-233,2026-05-22,habeas-corpus,J5,26-88,,
26-234,2026-05-22,corruption,J4,,,
26-235,2026-05-23,corruption,J4,,,
26-236,2026-05-23,corruption,J4,,,
26-237,2026-05-24,corruption,J3,,,
26-238,2026-05-25,appeal,J3,,,
26-239,2026-05-25,corruption,J3,,,
26-240,2026-05-26,appeal,J6,,,
26-241,2026-05-27,habeas-corpus,J5,,,
26-242,2026-05-27,habeas-corpus,J4,26-48,,
26-243,2026-05-28,appeal,J5,,,
26-244,2026-05-28,corruption,J6,,,
26-245,2026-05-29,habeas-corpus,J6,,,
26-246,2026-05-30,corruption,J5,,,
26-247,2026-05-30,habeas-corpus,J3,25-247,J3,
26-248,2026-05-31,appeal,J4,26-143,,
26-249,2026-05-31,appeal,J1,,,
26-250,2026-06-01,appeal,J6,,,
26-251,2026-06-02,corruption,J3,25-251,J2,
26-252,2026-06-02,appeal,J6,,,
26-253,2026-06-03,corruption,J6,,,
26-254,2026-06-03,corruption,J4,,,
26-255,2026-06-04,corruption,J5,26-29,,
26-256,2026-06-05,appeal,J1,,,
26-257,2026-06-05,corruption,J3,,,
26-258,2026-06-06,appeal,J6,,,
26-259,2026-06-06,corruption,J3,,,
26-260,2026-06-07,appeal,J5,,,
26-261,2026-06-08,appeal,J6,,,
26-262,2026-06-08,habeas-corpus,J1,,,
26-263,2026-06-09,appeal,J5,,,
26-264,2026-06-09,habeas-corpus,J1,,,
26-265,2026-06-10,corruption,J6,,,
26-266,2026-06-11,appeal,J4,,,
26-267,2026-06-11,habeas-corpus,J5,26-152,,J3 J2
26-268,2026-06-12,habeas-corpus,J5,,,
26-269,2026-06-13,habeas-corpus,J5,,,
26-270,2026-06-13,appeal,J5,,,
26-271,2026-06-14,habeas-corpus,J5,,,
26-272,2026-06-14,appeal,J3,26-122,,
26-273,2026-06-15,corruption,J4,26-50,,
26-274,2026-06-16,habeas-corpus,J6,,,
26-275,2026-06-16,habeas-corpus,J1,,,
26-276,2026-06-17,habeas-corpus,J1,,,
26-277,2026-06-17,appeal,J6,,,
26-278,2026-06-18,habeas-corpus,J3,26-197,,
26-279,2026-06-19,appeal,J1,26-227,,J3
26-280,2026-06-19,corruption,J5,,,
26-281,2026-06-20,corruption,J3,26-257,,
26-282,2026-06-20,corruption,J5,,,
26-283,2026-06-21,corruption,J6,,,J4
26-284,2026-06-22,corruption,J4,,,
26-285,2026-06-22,habeas-corpus,J1,,,
26-286,2026-06-23,appeal,J6,,,
26-287,2026-06-23,appeal,J6,,,
26-288,2026-06-24,habeas-corpus,J1,,,
26-289,2026-06-25,corruption,J4,26-2,,
26-290,2026-06-25,appeal,J5,,,
26-291,2026-06-26,habeas-corpus,J3,26-210,,
26-292,2026-06-27,appeal,J6,,,
26-293,2026-06-27,habeas-corpus,J5,,,
26-294,2026-06-28,appeal,J6,,,
26-295,2026-06-28,habeas-corpus,J1,,,J4
26-296,2026-06-29,appeal,J1,,,
26-297,2026-06-30,habeas-corpus,J5,,,
26-298,2026-06-30,habeas-corpus,J6,,,
26-299,2026-07-01,corruption,J4,,,
26-300,2026-07-01,appeal,J3,,,
26-301,2026-07-02,habeas-corpus,J3,,,
26-302,2026-07-03,habeas-corpus,J6,,,
26-303,2026-07-03,habeas-corpus,J4,26-7,,
26-304,2026-07-04,appeal,J2,,,
26-305,2026-07-04,corruption,J3,26-215,,
26-306,2026-07-05,corruption,J4,,,
26-307,2026-07-06,appeal,J6,,,
26-308,2026-07-06,corruption,J4,,,
26-309,2026-07-07,appeal,J2,,,
26-310,2026-07-07,appeal,J6,,,
26-311,2026-07-08,habeas-corpus,J1,,,
26-312,2026-07-09,corruption,J4,,,
26-313,2026-07-09,habeas-corpus,J2,,,
26-314,2026-07-10,corruption,J4,26-109,,
26-315,2026-07-11,corruption,J6,26-283,,
26-316,2026-07-11,corruption,J4,26-254,,J5
26-317,2026-07-12,habeas-corpus,J6,26-60,,
26-318,2026-07-12,appeal,J3,,,
26-319,2026-07-13,habeas-corpus,J1,,,
26-320,2026-07-14,appeal,J1,,,
26-321,2026-07-14,corruption,J4,,,
26-322,2026-07-15,appeal,J6,,,
26-323,2026-07-15,habeas-corpus,J3,,,
26-324,2026-07-16,appeal,J3,26-182,,
26-325,2026-07-17,appeal,J1,,,
26-326,2026-07-17,corruption,J2,,,
26-327,2026-07-18,corruption,J4,26-212,,
26-328,2026-07-18,corruption,J6,,,
26-329,2026-07-19,corruption,J6,,,
26-330,2026-07-20,appeal,J2,,,
26-331,2026-07-20,habeas-corpus,J2,26-269,,
26-332,2026-07-21,corruption,J4,,,
26-333,2026-07-21,corruption,J6,,,
26-334,2026-07-22,habeas-corpus,J2,,,
26-335,2026-07-23,appeal,J2,,,
26-336,2026-07-23,corruption,J2,,,
26-337,2026-07-24,appeal,J3,,,
26-338,2026-07-25,habeas-corpus,J2,,,
26-339,2026-07-25,appeal,J1,,,
26-340,2026-07-26,corruption,J6,,,
26-341,2026-07-26,corruption,J6,,,
26-342,2026-07-27,habeas-corpus,J1,,,
26-343,2026-07-28,corruption,J2,,,J3 J5
26-344,2026-07-28,habeas-corpus,J3,,,
26-345,2026-07-29,appeal,J3,,,
26-346,2026-07-29,habeas-corpus,J3,,,
26-347,2026-07-30,habeas-corpus,J6,,,
26-348,2026-07-31,habeas-corpus,J5,,,
26-349,2026-07-31,corruption,J5,,,
26-350,2026-08-01,corruption,J6,25-350,J6,
26-351,2026-08-01,habeas-corpus,J3,25-351,J3,
26-352,2026-08-02,corruption,J5,,,
26-353,2026-08-03,corruption,J3,,,
26-354,2026-08-03,corruption,J5,,,
26-355,2026-08-04,habeas-corpus,J5,,,
26-356,2026-08-04,habeas-corpus,J3,,,
26-357,2026-08-05,corruption,J4,26-93,,J6
26-358,2026-08-06,corruption,J2,,,
26-359,2026-08-06,appeal,J5,,,J6 J1
26-360,2026-08-07,corruption,J5,,,
26-361,2026-08-08,appeal,J2,,,
26-362,2026-08-08,corruption,J4,26-43,,
26-363,2026-08-09,corruption,J2,,,
26-364,2026-08-09,habeas-corpus,J5,,,
26-365,2026-08-10,habeas-corpus,J2,25-365,J2,
26-366,2026-08-11,corruption,J3,,,
26-367,2026-08-11,corruption,J2,,,
26-368,2026-08-12,appeal,J1,,,
26-369,2026-08-12,habeas-corpus,J3,,,
26-370,2026-08-13,corruption,J5,,,
26-371,2026-08-14,appeal,J1,,,
26-372,2026-08-14,habeas-corpus,J1,,,
26-373,2026-08-15,habeas-corpus,J3,26-356,,
26-374,2026-08-15,appeal,J1,,,
26-375,2026-08-16,appeal,J5,,,
26-376,2026-08-17,habeas-corpus,J3,,,
26-377,2026-08-17,corruption,J5,,,
26-378,2026-08-18,appeal,J3,,,
26-379,2026-08-18,corruption,J4,,,
26-380,2026-08-19,corruption,J4,,,
26-381,2026-08-20,appeal,J3,,,
26-382,2026-08-20,corruption,J2,,,
26-383,2026-08-21,corruption,J4,,,
26-384,2026-08-21,habeas-corpus,J5,26-269,,
26-385,2026-08-22,habeas-corpus,J1,,,
26-386,2026-08-23,habeas-corpus,J5,,,
26-387,2026-08-23,appeal,J2,26-82,,
26-388,2026-08-24,habeas-corpus,J3,,,
26-389,2026-08-25,corruption,J3,,,
26-390,2026-08-25,corruption,J5,,,
26-391,2026-08-26,corruption,J6,,,
26-392,2026-08-26,appeal,J5,,,
26-393,2026-08-27,corruption,J2,,,
26-394,2026-08-28,corruption,J5,26-246,,
26-395,2026-08-28,corruption,J6,,,
26-396,2026-08-29,corruption,J4,,,
26-397,2026-08-29,appeal,J1,26-118,,
26-398,2026-08-30,appeal,J5,,,
26-399,2026-08-31,appeal,J1,,,
26-400,2026-08-31,habeas-corpus,J5,,,
26-401,2026-09-01,appeal,J3,,,
26-402,2026-09-01,habeas-corpus,J6,,,
26-403,2026-09-02,habeas-corpus,J6,,,J1 J4
26-404,2026-09-03,appeal,J1,,,
26-405,2026-09-03,appeal,J6,,,
26-406,2026-09-04,habeas-corpus,J2,,,
26-407,2026-09-04,appeal,J3,,,
26-408,2026-09-05,corruption,J6,,,
26-409,2026-09-06,corruption,J6,,,
26-410,2026-09-06,corruption,J5,,,
26-411,2026-09-07,habeas-corpus,J5,,,
26-412,2026-09-08,appeal,J1,,,
26-413,2026-09-08,corruption,J4,,,
26-414,2026-09-09,appeal,J6,,,J3
26-415,2026-09-09,appeal,J2,,,
26-416,2026-09-10,appeal,J4,,,
26-417,2026-09-11,habeas-corpus,J3,,,
26-418,2026-09-11,habeas-corpus,J6,,,
26-419,2026-09-12,appeal,J1,,,
26-420,2026-09-12,appeal,J5,,,
26-421,2026-09-13,corruption,J3,,,
26-422,2026-09-14,appeal,J3,,,
26-423,2026-09-14,habeas-corpus,J3,,,
26-424,2026-09-15,corruption,J2,,,
26-425,2026-09-15,habeas-corpus,J1,,,
26-426,2026-09-16,corruption,J5,,,
26-427,2026-09-17,appeal,J2,,,
26-428,2026-09-17,appeal,J5,,,
26-429,2026-09-18,corruption,J3,,,
26-430,2026-09-18,corruption,J4,,,J6
26-431,2026-09-19,habeas-corpus,J3,,,
26-432,2026-09-20,corruption,J4,,,
26-433,2026-09-20,habeas-corpus,J2,,,
26-434,2026-09-21,habeas-corpus,J2,,,J6
26-435,2026-09-22,corruption,J6,,,
26-436,2026-09-22,habeas-corpus,J6,,,
26-437,2026-09-23,habeas-corpus,J4,,,
26-438,2026-09-23,appeal,J3,,,
26-439,2026-09-24,appeal,J4,,,
26-440,2026-09-25,corruption,J3,26-113,,
26-441,2026-09-25,corruption,J3,,,
26-442,2026-09-26,corruption,J6,,,
26-443,2026-09-26,habeas-corpus,J2,,,
26-444,2026-09-27,habeas-corpus,J6,,,
26-445,2026-09-28,corruption,J6,,,
26-446,2026-09-28,corruption,J3,,,J2 J4
26-447,2026-09-29,habeas-corpus,J5,,,
26-448,2026-09-29,habeas-corpus,J2,,,
26-449,2026-09-30,corruption,J2,,,
26-450,2026-10-01,appeal,J5,,,
26-451,2026-10-01,habeas-corpus,J5,,,
26-452,2026-10-02,habeas-corpus,J3,,,
26-453,2026-10-02,habeas-corpus,J5,,,
26-454,2026-10-03,appeal,J3,,,
26-455,2026-10-04,habeas-corpus,J1,,,
26-456,2026-10-04,habeas-corpus,J5,,,
26-457,2026-10-05,corruption,J6,,,
26-458,2026-10-06,habeas-corpus,J2,,,
26-459,2026-10-06,corruption,J6,,,
26-460,2026-10-07,corruption,J4,,,
26-461,2026-10-07,corruption,J4,,,
26-462,2026-10-08,appeal,J5,26-166,,
26-463,2026-10-09,habeas-corpus,J1,,,
26-464,2026-10-09,habeas-corpus,J1,26-74,,
26-465,2026-10-10,appeal,J1,,,
26-466,2026-10-10,corruption,J4,,,
26-467,2026-10-11,appeal,J5,,,
26-468,2026-10-12,habeas-corpus,J5,,,J3 J2
26-469,2026-10-12,corruption,J6,,,
26-470,2026-10-13,corruption,J6,,,
26-471,2026-10-13,habeas-corpus,J2,,,
26-472,2026-10-14,appeal,J2,,,
26-473,2026-10-15,habeas-corpus,J5,26-140,,
26-474,2026-10-15,habeas-corpus,J5,,,
26-475,2026-10-16,habeas-corpus,J5,,,
26-476,2026-10-16,habeas-corpus,J3,26-373,,
26-477,2026-10-17,habeas-corpus,J2,,,
26-478,2026-10-18,appeal,J5,26-162,,
26-479,2026-10-18,corruption,J4,,,
26-480,2026-10-19,corruption,J2,,,
26-481,2026-10-20,appeal,J5,,,
26-482,2026-10-20,habeas-corpus,J2,,,
26-483,2026-10-21,corruption,J3,,,J5
26-484,2026-10-21,appeal,J3,26-178,,
26-485,2026-10-22,habeas-corpus,J5,26-140,,
26-486,2026-10-23,corruption,J5,26-170,,
26-487,2026-10-23,appeal,J5,,,J2
26-488,2026-10-24,appeal,J5,,,
26-489,2026-10-24,appeal,J2,,,
26-490,2026-10-25,corruption,J6,,,
26-491,2026-10-26,habeas-corpus,J3,,,
26-492,2026-10-26,appeal,J3,,,
26-493,2026-10-27,habeas-corpus,J2,,,
26-494,2026-10-27,habeas-corpus,J1,,,
26-495,2026-10-28,habeas-corpus,J4,,,
26-496,2026-10-29,corruption,J4,,,
26-497,2026-10-29,corruption,J4,,,
26-498,2026-10-30,appeal,J2,,,J1 J4
26-499,2026-10-30,corruption,J4,26-127,,
26-500,2026-10-31,appeal,J1,,,
26-501,2026-11-01,corruption,J5,,,
26-502,2026-11-01,habeas-corpus,J2,,,
26-503,2026-11-02,habeas-corpus,J1,,,
26-504,2026-11-02,corruption,J3,,,
26-505,2026-11-03,appeal,J6,,,
26-506,2026-11-04,appeal,J3,,,
26-507,2026-11-04,appeal,J6,,,
26-508,2026-11-05,corruption,J4,,,
26-509,2026-11-06,appeal,J3,,,
26-510,2026-11-06,appeal,J2,,,
26-511,2026-11-07,corruption,J6,,,
26-512,2026-11-07,habeas-corpus,J2,,,
26-513,2026-11-08,appeal,J5,,,
26-514,2026-11-09,corruption,J2,,,
26-515,2026-11-09,corruption,J6,,,
26-516,2026-11-10,corruption,J2,,,J5
26-517,2026-11-10,appeal,J5,,,
26-518,2026-11-11,habeas-corpus,J2,,,
26-519,2026-11-12,corruption,J6,,,
26-520,2026-11-12,appeal,J1,,,
26-521,2026-11-13,appeal,J1,,,
26-522,2026-11-13,appeal,J3,,,
26-523,2026-11-14,appeal,J5,26-166,,
26-524,2026-11-15,habeas-corpus,J6,26-116,,
26-525,2026-11-15,appeal,J4,,,
26-526,2026-11-16,habeas-corpus,J5,,,
26-527,2026-11-16,habeas-corpus,J2,,,
26-528,2026-11-17,habeas-corpus,J2,,,
26-529,2026-11-18,habeas-corpus,J1,,,
26-530,2026-11-18,habeas-corpus,J6,,,J3 J5
26-531,2026-11-19,corruption,J4,,,
26-532,2026-11-20,corruption,J6,,,
26-533,2026-11-20,habeas-corpus,J5,,,
26-534,2026-11-21,corruption,J6,,,
26-535,2026-11-21,corruption,J6,,,
26-536,2026-11-22,appeal,J2,,,
26-537,2026-11-23,corruption,J4,,,
26-538,2026-11-23,habeas-corpus,J5,,,
26-539,2026-11-24,corruption,J5,,,
26-540,2026-11-24,corruption,J4,,,
26-541,2026-11-25,corruption,J2,26-480,,
26-542,2026-11-26,appeal,J5,,,
26-543,2026-11-26,habeas-corpus,J1,,,
26-544,2026-11-27,appeal,J3,,,
26-545,2026-11-27,appeal,J1,,,
26-546,2026-11-28,appeal,J3,,,
26-547,2026-11-29,habeas-corpus,J1,,,
26-548,2026-11-29,corruption,J3,,,
26-549,2026-11-30,habeas-corpus,J5,,,
26-550,2026-11-30,habeas-corpus,J4,,,
26-551,2026-12-01,corruption,J4,,,
26-552,2026-12-02,corruption,J3,,,
26-553,2026-12-02,appeal,J3,,,
26-554,2026-12-03,habeas-corpus,J5,,,
26-555,2026-12-04,corruption,J3,,,
26-556,2026-12-04,corruption,J5,,,
26-557,2026-12-05,appeal,J3,,,
26-558,2026-12-05,habeas-corpus,J2,,,
26-559,2026-12-06,appeal,J6,,,
26-560,2026-12-07,appeal,J1,,,
26-561,2026-12-07,appeal,J1,,,
26-562,2026-12-08,corruption,J3,,,
26-563,2026-12-08,corruption,J4,,,J1
26-564,2026-12-09,habeas-corpus,J3,,,
26-565,2026-12-10,appeal,J2,,,
26-566,2026-12-10,appeal,J2,,,
26-567,2026-12-11,corruption,J5,26-539,,
26-568,2026-12-11,appeal,J6,26-322,,
26-569,2026-12-12,appeal,J6,26-154,,
26-570,2026-12-13,corruption,J2,,,
26-571,2026-12-13,habeas-corpus,J5,,,
26-572,2026-12-14,habeas-corpus,J3,,,
26-573,2026-12-14,appeal,J5,26-77,,
26-574,2026-12-15,appeal,J1,26-520,,
26-575,2026-12-16,corruption,J4,,,
26-576,2026-12-16,habeas-corpus,J6,,,
26-577,2026-12-17,appeal,J3,,,J4 J1
26-578,2026-12-18,corruption,J4,,,
26-579,2026-12-18,habeas-corpus,J3,,,
26-580,2026-12-19,appeal,J5,,,
26-581,2026-12-19,appeal,J6,,,
26-582,2026-12-20,corruption,J4,,,
26-583,2026-12-21,habeas-corpus,J1,25-583,J1,
26-584,2026-12-21,appeal,J6,,,
26-585,2026-12-22,corruption,J3,,,
26-586,2026-12-22,appeal,J5,26-186,,
26-587,2026-12-23,corruption,J5,,,
26-588,2026-12-24,appeal,J2,,,
26-589,2026-12-24,habeas-corpus,J4,,,
26-590,2026-12-25,habeas-corpus,J6,26-369,,
26-591,2026-12-25,corruption,,,,J2 J3 J4 J5 J6
26-592,2026-12-26,corruption,J6,,,
26-593,2026-12-27,corruption,J5,,,
26-594,2026-12-27,habeas-corpus,J2,,,
26-595,2026-12-28,appeal,J1,,,
26-596,2026-12-28,corruption,J4,,,
26-597,2026-12-29,appeal,J5,,,
26-598,2026-12-30,appeal,J2,,,J6
26-599,2026-12-30,habeas-corpus,J5,,,
26-600,2026-12-31,habeas-corpus,J3,,,
